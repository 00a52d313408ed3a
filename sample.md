# Heron 42{beta| Beta}

{beta|This is a preview. Please report anything odd through Help > Send feedback.

}## New
- Tab groups can be named and pinned. Press {mac|Cmd}{not mac|Ctrl}+Shift+G to make one.
{windows|- Downloads show their progress on the taskbar.
}{mac|- Passkeys unlock with Touch ID{beta|, and now with an Apple Watch too}.
}{linux|- Wayland is now the default{stable|, after three releases in beta}.
}{beta|- Pages can be translated offline{not linux|, using the GPU}.
}
## Fixed
- Videos no longer stutter after waking from sleep.
{mac|- The menu bar no longer flickers in full screen.{windows| The same goes for the taskbar.}
}{linux beta|- The Flatpak build finds the system's fonts again.
}
Thank you for using Heron.
