// The state of the interface, and what the scorer can do to it. It knows nothing about the screen.
import ./rules { Rules }

pub data App { rules: Rules = Rules {} }
