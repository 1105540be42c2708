// Scenes run the real main on a simulated network, disk and clock.
import server/scenarios
import ./account { joined }  // so that stet eval has it

// Starts the server and runs a scene.
pub fn play(scene: fn()) { play_with([], scene) }

// The release before original names saved this in a scene. It has the admin, the senior Sam, and:
// - Ann, who started on March 1, 2026, and whose watch at pigging is dated June 1, 2016
// - Bo, who started that day too and watched on April 1, and another Bo at bob@example.com
// - Pat, who moved Bo's start as a senior, and Hal, who was a trainee. Both are newcomers again.
// - Di, who is disabled, Cy, who is invited, Ed, whose invitation was withdrawn, and the newcomer
//   Flo
pub const data_before_original_names: [u8] = embed "../test/data/before_original_names.state"

// The release before verdicts saved this. It has `Team`'s people, with Pigging as its only kind.
// Ann has watched, helped and led, and Bo has watched. On a job of March 1, Di watched and Bo
// didn't complete helping, each with a remark. The mail about a job on March 8 is held up.
pub const data_before_verdicts: [u8] = embed "../test/data/before_verdicts.state"

// The release before the order of a day's jobs counted saved this. It has Sam, Pat, Ann and Bo.
// Bo watched on March 1 at 3:00 PM, and is confirmed to help at 7:30 AM that day.
pub const data_before_start_times: [u8] = embed "../test/data/before_start_times.state"

pub fn play_on(saved: [u8], scene: fn()) { play_with([], files: [("data/state.0", saved)], scene) }

pub fn play_with(more_settings: [Str], files: [(Str, [u8])] = [], scene: fn()) {
  settings: [Str] = [
    "ADMIN_EMAIL=admin@example.com",
    "ADMIN_PASSWORD=a-password",
    "SMTP={scenarios.mail_relay_address("smtp")}",
    "MAIL_FROM=app@example.com",
    "SITE_URL=https://app.example",
  ]

  scenarios.run(main, settings: settings + more_settings, files: files, scene)
}
