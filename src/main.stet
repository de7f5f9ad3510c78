// swapring FOLDER COMMAND
//
// Each run carries out one command on the shared folder, and prints the outcome.
import cli
import error
import io
import system
import ./actions { Action }
import ./calendar { Today }
import ./disagreements { disagreeing_records, rings_among }
import ./folder { LockedFolder, SharedFolder }
import ./group { Group }
import ./journal
import ./locks
import ./promises { is_harmless_sweep, nobody_moves }
import ./report
import ./resident { Name, Resident, Space }
import ./roster
import ./store

// A new change is only committed by save_changes or save_mark, whose callers have to prove that
// it's fair.
claim never uses journal.commit except [
  store.save_changes,
  store.save_mark,
  journal.lock_settled,
  journal.lock_all_settled,
]

// Every change starts from current records.
claim before store.save_changes(_, was, _) inside store.act,
    store.post,
    store.try_leave,
    store.try_offer,
    store.sweep_ring {
  store.are_current(was)
}

claim before Group.apply(applied_to, _, _, _) inside store.act, store.post {
  store.are_current(applied_to.members)
}

claim before store.save_mark(_, was, _, _) inside store.mark { store.are_current(was) }

claim before LockedFolder.read_records(_, units) inside store.act,
  store.post,
  store.try_leave,
  store.try_offer,
  store.sweep_ring,
  store.mark,
  store.lock_and_read_all { journal.are_settled(units) }

// Nobody moves until the command has found that every resident has a space of their own.
claim before store.save_changes(_, was, now) {
  nobody_moves(was, now) or store.has_checked_everyone()
}

// A command holds one set of locks at a time, or two commands could wait for each other.
claim before locks.lock_some(_, _, _) { locks.are_all_released() }
claim before locks.lock_all(_, _) { locks.are_all_released() }

// Nothing else takes or frees a record's lock. A save locks only its own temporary file.
claim never uses Disk.lock except [locks.lock_some, locks.lock_all, folder.create, io.Folder.save]

// There's no other way to change a file.
claim never uses files except [
  files.read,
  folder.create,
  folder.open,
  SharedFolder.lock_file,
  locks.lock_some,
  locks.lock_all,
  journal.commit,
]

// Finds rings of residents who want each other's parking spaces, and swaps them all at once.
data Options {
  folder: cli.File,
  wait: Duration = 10s,  // how long to wait for records that another terminal has locked
  today: Today?,         // the date to go by (default: the date in Korea)
  command: Command,
}

type Command =
  | init(roster: cli.File)                    // make the shared folder from a CSV file
  | post(unit: Name, spaces: Spaces)          // add spaces that you'd accept, and search
  | search(unit: Name)                        // search for a ring again
  | confirm(unit: Name, space: Name)          // agree to move to the space that a ring offers
  | withdraw(unit: Name, spaces: List<Name>)  // take back these wishes, or all of them
  | need(unit: Name, answer: roster.Answer)   // say if you need an accessible space: yes or no
  | show(unit: Name)                          // print a resident's space, wishes and ring
  | mark(space: Name, answer: roster.Answer)  // say if a space is accessible: yes or no
  | list                                      // print who has which space, as CSV
  | rings                                     // print the members of each ring, as CSV
  | sweep                                     // end expired rings, and offer new ones

type Spaces = List<Name> where it.size > 0

Options is cli.Cli {
  folder as "FOLDER", today as "--today YYYY-MM-DD", command as "COMMAND"
}

table Exit | code: u8 {
  refused  | 1
  misused  | 2
  failed   | 3
  busy     | 4
}

fn run(options: Options, today: Today) {
  // Only a resident's own post or search asks for their pause to end.
  claim before store.post(_, unit, _) { options.command is :post(asker, _) and asker == unit }
  claim before store.act(_, unit, action) {
    if action is :resume {
      options.command is :post(asker, _) | :search(asker) and asker == unit
    }
  }

  // Only the office's mark saves one, so the claims on save_changes cover every other command.
  claim before store.save_mark(_, _, _, _) { options.command is :mark(_, _) }

  match options.command {
    :init(roster_file) => init(options.folder.path(), roster_file.path())
    :post(unit, spaces) => post(open(options, today), unit, spaces)
    :search(unit) => search(open(options, today), unit)
    :confirm(unit, space) => act(open(options, today), unit, :confirm(space))
    :withdraw(unit, spaces) => withdraw(open(options, today), unit, spaces)
    :need(unit, answer) => act(open(options, today), unit, :set_need(answer is :yes))
    :show(unit) => act(open(options, today), unit, :look)
    :mark(name, answer) => mark(open(options, today), Space { name, is_accessible: answer is :yes })
    :list => list(open(options, today))
    :rings => list_rings(open(options, today))
    :sweep => sweep(open(options, today))
  }
}

fn open(options: Options, today: Today) -> SharedFolder {
  folder.open(options.folder.path(), options.wait, today)
}

fn init(path: Path, roster_file: Path) {
  text = io.read_text(roster_file) catch e { fail roster.Invalid { reason: "{e}" } }
  residents = roster.parse(text)
  folder.create(path, residents)
  Console.print("Made the folder for {residents.size.with_noun("resident", "residents")}.")
}

// The wishes are saved before the search. So if two people post the last wishes of a ring at the
// same time, at least one of their searches sees it.
fn post(shared: SharedFolder, unit: Name, spaces: [Name]) {
  // A post clears the news of a move, so that's printed whatever becomes of the search.
  claim after store.post(_, _, _) returned was {
    any Console.print(text) returned _ { text == report.posted(was) }
  }

  // A mistyped name is refused without waiting for a lock.
  shared.check_space_names(spaces)
  Console.print(report.posted(store.post(shared, unit, spaces)))
  search(shared, unit)
}

fn search(shared: SharedFolder, unit: Name) {
  store.offer_ring(shared, unit)
  act(shared, unit, :look)
}

fn withdraw(shared: SharedFolder, unit: Name, spaces: [Name]) {
  if spaces.is_empty() {
    return Console.print(report.status(store.withdraw_all(shared, unit), unit, shared.today))
  }

  // A mistyped name is refused, or it would look like a withdrawal that had worked.
  shared.check_space_names(spaces)
  act(shared, unit, :withdraw(spaces))
}

fn act(shared: SharedFolder, unit: Name, action: Action) {
  proved require action is not :post(_)

  Console.print(report.status(store.act(shared, unit, action), unit, shared.today))
}

fn mark(shared: SharedFolder, space: Space) {
  outcome = store.mark(shared, space)
  Console.print(report.marked(space, outcome.holder))
  if report.mark_warning(space, outcome.effect) is some(warning) { warn(warning) }
}

fn list(shared: SharedFolder) {
  records = store.lock_and_read_all(shared)
  io.write_stdout(roster.format(records))
  warn_of_disagreements(records, rings_among(records))
}

fn list_rings(shared: SharedFolder) {
  records = store.lock_and_read_all(shared)
  rings = rings_among(records)
  io.write_stdout(report.rings_table(rings))
  warn_of_disagreements(records, rings)
}

// Each ring is locked and saved by itself, so residents can act in between. Its line is written at
// once, since the sweep may not get to finish.
fn sweep(shared: SharedFolder) {
  claim before store.save_changes(_, was, now) { is_harmless_sweep(was, now, shared.today) }

  records = store.lock_and_read_all(shared)
  rings = rings_among(records)
  warn_of_disagreements(records, rings)

  var expired = 0
  for ring in rings {
    if not ring.needs_sweep(shared.today) { continue }
    freed = store.sweep_ring(shared, ring.units()) else continue
    io.write_stdout("{report.expired(freed)}\n")
    expired += 1
  }

  var offered = 0
  store.offer_all_rings(shared, ring => {
    io.write_stdout("{report.offered(ring, calendar.last_day_from(shared.today))}\n")
    offered += 1
  })

  io.write_stdout("Swept: {expired} expired, {offered} offered.\n")
}

fn warn_of_disagreements(records: [Resident], rings: [Group]) {
  for record in disagreeing_records(records, rings) { warn(report.disagreement(record)) }
}

fn warn(message: Str) { io.print_error("swapring: warning: {message}") }

fn stop(exit: Exit, message: Str) -> u8 {
  io.report(exit.code, "swapring: {system.unquoted_line(message)}")
}

fn main() -> u8 {
  options = cli.read<Options>("swapring") catch e { return cli.report(e) }
  today = options.today
    else calendar.today_in_korea(Clock.now())
    else return stop(
      :misused,
      "the clock isn't in the years 2000 to 2999, so set it or give --today",
    )

  run(options, today) catch failure {
    return match failure {
      group.Refusal(reason) => stop(:refused, report.refusal(reason))
      folder.Unknown(:unit(name)) => stop(:refused, "there's no unit {name}")
      folder.Unknown(:space(name)) => stop(:refused, "there's no space {name}")
      locks.Busy(_) => stop(:busy, "another terminal is busy with these records, so try again")
      roster.Invalid(e) => stop(:misused, "the roster can't be used: {e.reason}")
      folder.Damaged(e) => stop(:failed, "the folder is damaged: {e.reason}")
      store.Disagreement(e) =>
        stop(:failed, "the folder is damaged: {report.disagreement(e.record)}")
      journal.InDoubt(e) => stop(:failed, "{e.cause}. Use show to see whether the change was made")
      error.Error(e) if e.code == "exists" => stop(:refused, "that folder exists already")
      error.Error(e) => stop(:failed, "\"{options.folder.text()}\": {e}")
      io.Error(e) => stop(:failed, "{e}")
    }
  }

  0
}
