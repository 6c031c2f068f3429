import ../rules/swatch { Setup }

pub data Exercise {
  title: Text,
  brief: Text,
  // What to remember with real yarn in hand. The debrief gives it once the repair passes.
  tip: Text,
  // How the exercise differs from real yarn, if that would mislead.
  warning: Text? = none,
  setup: Setup,
}
