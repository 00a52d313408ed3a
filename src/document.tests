import ./audience { Audiences }

test "a nested passage needs its own condition and the enclosing one" {
  mac = Nesting.outermost().narrowed(Audiences.on(:mac))
  cells = cells_of("all ", Nesting.outermost())
    + cells_of("mac ", mac)
    + cells_of("béta", mac.narrowed(Audiences.of(:beta)))
    + cells_of("never", mac.narrowed(Audiences.on(:linux)))
  expect export(cells, :mac_beta) == "all mac béta"
  expect export(cells, :mac_stable) == "all mac "
  expect export(cells, :linux_beta) == "all "
}

test "empty notes export nothing" { expect export([], each(Audience.all)) == "" }
