// eligibles DIR COMMAND
import cli
import io
import command/options { Options }
import command/staff
import rules/office { Office }
import server/wal
import storage/count_file
import storage/journal
import storage/turns

// Whichever command saves a certificate, it has the top of its register as that stands just then.
// `Office.apply` doesn't check this, so that replay never has to rank a register.
claim before journal.apply_and_save(office, _, change) {
  if change is :issue(issued) {
    office.registers.has(issued.register)
      and issued.asked_for is some(count)
      and office.registers[issued.register].has_top(issued.names, count, Set())
  }
}

// A reissue skips just those whose declinations it inherits.
claim before journal.apply_and_save(office, _, change) {
  if change is :reissue(id, _, issued) {
    office.open.has(id)
      and office.registers.has(issued.register)
      and issued.asked_for is some(count)
      and office.registers[issued.register].has_top(issued.names, count, office.open[id].declined)
  }
}

// There's no other way to write an entry, or to change an office.
claim never uses wal.BlockingLog.append except [journal.apply_and_save]
claim never uses Office.apply except [journal.apply_and_save, journal.replay]

// Nothing else changes a file. A checkpoint, above all, would erase entries that an appeal needs.
claim never uses files except [
  files.read,
  io.make_private_folders,
  io.sync_all,
  count_file.save,
  turns.make_queue,
  turns.wait_for,
  wal.BlockingLog.append,
  wal.open_blocking,
]

fn main() -> u8 {
  given = cli.read<Options>("eligibles", reject_repeats: true) catch e { return cli.report(e) }
  staff.run(given.folder.path(), given.command)
}
