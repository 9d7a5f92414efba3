// eligibles DIR COMMAND
import cli
import command/options { Options }
import command/staff

fn main() -> u8 {
  given = cli.read<Options>("eligibles", reject_repeats: true) catch e { return cli.report(e) }
  staff.run(given.folder.path(), given.command)
}
