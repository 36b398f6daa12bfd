// Runs the real server on a simulated network, disk and clock. The tests that do so are in scenes/,
// by subject.
import server/scenarios
import ./scenes/support/clients { server_settings }

pub fn with_server(scene: fn()) { with_saved_data([], scene) }

// The server starts with these files on its disk, each of which is a path and its bytes.
pub fn with_saved_data(files: [(Str, [u8])], scene: fn()) {
  scenarios.run(main, settings: server_settings(), files: files, scene)
}
