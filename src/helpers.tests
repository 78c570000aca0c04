// What the tests of whole scenarios share: their usual openings, and ways to check a run of the
// command.
import server/scenarios { CommandResult, run_command }
import ./main { with_tool }

pub const five_archives = "archives A B C D E\ntolerate 1\n"

// Each message takes 10 ms, so this write is complete at 40 ms.
pub const first_write = "{five_archives}delay 10\nat 0 Ann writes Harbour = Van Aelst\n"

pub fn expect_printed(input: Str, stdout: Str, exit_code: u8 = 0) {
  with_tool(() => {
    expect run_command("", input: input) == CommandResult { exit_code, stdout }
  })
}

// This block is all that's printed for its researcher.
pub fn expect_block(input: Str, block: Str, exit_code: u8 = 0) {
  with_tool(() => {
    ran = run_command("", input: input)
    expect ran.exit_code == exit_code

    blocks = ran.stdout.trim_end().split_text("\n\n").list()
    expect blocks.filter(shown => researcher_of(shown) == researcher_of(block)) == [block]
  })
}

pub fn researcher_of(block: Str) -> Str { block.cut(' ').0 }

pub fn expect_refused(input: Str, complaint: Str) {
  with_tool(() => { expect run_command("", input: input) == refusal(complaint) })
}

// How the command ends if it can't use its scenario.
pub fn refusal(complaint: Str) -> CommandResult {
  CommandResult { exit_code: 2, stderr: "archives: {complaint}\n" }
}
