// What the writer is looking at, and whom her edits may affect.
import ./audience { Audience, Audiences, nobody }
import ./nesting { Nesting }

pub type Lens =
  // All of the text, with its conditions.
  | everything
  // One audience's variant. An edit affects everyone who receives the text at that place.
  | shared(Audience)
  // One audience's variant. An edit affects that audience alone.
  | restricted(Audience)

pub fn Lens.viewer(self) -> Audience? {
  match self {
    :everything => none
    :shared(viewer) | :restricted(viewer) => viewer
  }
}

pub fn Lens.shows(self, nesting: Nesting) -> Bool {
  viewer = @viewer() else return true
  nesting.reaches(viewer)
}

// Returns those whom an edit has to leave alone.
pub fn Lens.spared(self) -> Audiences {
  claim every audience: Audience { result.has(audience) != @may_affect(audience) }

  if self is :restricted(viewer) { Audiences.only(viewer).opposite() } else { nobody }
}

// Returns the nesting that new text gets when it's added at this one.
pub fn Lens.confine(self, nesting: Nesting) -> Nesting {
  claim every audience: Audience {
    result.reaches(audience) == (nesting.reaches(audience) and @may_affect(audience))
  }

  if self is :restricted(viewer) and nesting.reaches_other_than(viewer) {
    return nesting.narrowed(Audiences.only(viewer))
  }

  nesting
}

pub spec fn Lens.may_affect(self, audience: Audience) -> Bool {
  if self is :restricted(viewer) { audience == viewer } else { true }
}
