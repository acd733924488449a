// This is here because only main's own tests can name `main`. The tests that use it are in tests/.
import server/scenarios

// Runs a story on a simulated machine that has the real program, and where waiting takes no time.
pub fn on_machine(story: fn()) { scenarios.run(main, autostart: false, story) }
