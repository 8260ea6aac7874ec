// The command that drives the library. It keeps one register in a JSON file.
import cli
import io
import json
import lostproperty {
  ClaimId, Intake, Label, Loss, Name, Place, Refusal, Register, ReportId, Reporter, Rules, Tag,
}
import system
import time { Date }
import ./printing

// Keeps a railway's register of lost property.
data Options {
  register: cli.File?,  // the register's file, if it isn't lost-property.json
  on: Date?,            // the day of the entry or the question, if it isn't today in Japan
  command: Command,
}

type Command =
  | init(rules: cli.File)  // start a register with the railway's rules
  | adopt(rules: cli.File)  // change to new rules
  | found(category: Name, description: Utf8Name, Found)  // log an object that was handed in
  | inside(bag: Tag, category: Name, description: Utf8Name)  // log an object that's inside another
  | unpack(tag: Tag)  // take an object out of its bag
  | correct(tag: Tag, category: Name)  // give an object another category
  | transfer(tag: Tag, place: Place)  // log a move to a station, central or police
  | lodge(tag: Tag, claimant: Utf8Name)  // log an owner's claim, which pauses disposal
  | uphold(id: ClaimId)  // accept a claim
  | dismiss(id: ClaimId)  // close a claim that's false or given up
  | waive(tag: Tag)  // log that the finder gives up an object and its contents
  | give_back(tag: Tag)  // hand an object to its verified owner
  | release(tag: Tag)  // hand an object to its finder
  | dispose(tag: Tag)  // dispose of an object by its category's route
  | search(category: Name, Lost)  // list what's held that fits a passenger's loss
  | report(category: Name, name: Utf8Name, contact: Utf8Name, Lost)  // log a passenger's loss
  | confirm(report: ReportId, tag: Tag)  // turn a match into the reporter's claim
  | rule_out(report: ReportId, tag: Tag)  // log that a match isn't the reporter's
  | close(report: ReportId)  // rule out a report's matches, and end it
  | reports  // list the open reports
  | due(Filter)  // list what has to be forwarded, unpacked, disposed of or checked
  | list(Filter)  // list what's held
  | show(tag: Tag)  // print the record of an object

// What staff type freely. In another encoding it couldn't be read back, and no entry can be edited.
type Utf8Name = Name where is_utf8(it), "must be in UTF-8"
type Utf8Text = Text where is_utf8(it), "must be in UTF-8"

fn is_utf8(typed: Str) -> Bool { system.raw_name_bytes(typed).utf8() is not none }

data Found {
  station: Name,      // where it was handed in
  finder: Utf8Name?,  // who found it, unless staff did
}

data Lost {
  day: Date,         // the day of the loss
  station: Name?,    // only what was found at this station
  words: Utf8Text?,  // only what has each of these words in its description
}

fn Lost.loss(self, category: Name) -> Loss {
  Loss { category, on: @day, station: @station, words: @words else "" }
}

data Filter {
  place: Place?,  // only what's at this station, central or police
}

Options is cli.Cli {
  register as "--register FILE", on as "--on DATE", command as "COMMAND"
}

Command is cli.Cli { lodge as "claim", give_back as "return" }
Found is cli.Cli { station as "--at STATION", finder as "--finder NAME" }

Lost is cli.Cli {
  day as "--lost DATE", station as "--at STATION", words as "--words TEXT"
}

Filter is cli.Cli { place as "--at PLACE" }

const japan_offset = 9h           // Japan has no daylight saving time.
const closed_pipe_code: u8 = 141  // A shell reports this for other tools after `| head`.

// Every entry goes through `Desk.update`, which checks its date and takes turns with other clerks.
claim never uses files except [Desk.update, io.read, io.save_new]

fn main() -> u8 {
  options = cli.read<Options>("lost") catch e { return cli.report(e) }
  output = run(options) catch e {
    return match e {
      Refusal(refusal) => complain(1, "{refusal}")
      FutureEntry(_) => complain(1, "an entry can't be dated after today")
      BadFile(bad) => complain(2, "{bad.what} can't be read: {bad.cause}")
      io.Error(cause) => complain(2, "{cause}")
    }
  }

  io.write_stdout(output) catch e {
    if e.reason is :closed { return closed_pipe_code }
    return complain(3, "done, but the output was lost: {e}")
  }

  0
}

data FutureEntry {}
data BadFile { what: Text, cause: json.Error }

fn complain(exit_code: u8, message: Str) -> u8 {
  io.report(exit_code, "lost: {system.unquoted_line(message)}")
}

// Carries out a command, and returns what to print.
fn run(options: Options) -> Text {
  today = time.date(Clock.now() + japan_offset)
  day = options.on else today
  desk = Desk { path: options.register?.path() else "lost-property.json", day, today }

  match options.command {
    :init(rules) => {
      io.save_new(desk.path, json.encode(Register.new(read_rules(rules.path()))))
      ""
    }
    :adopt(file) => {
      rules = read_rules(file.path())
      desk.update((edit register) => {
        register.adopt_rules(rules)
        ""
      })
    }
    :found(category, description, found) => desk.update((edit register) => {
      intake = Intake { on: day, station: found.station, finder: found.finder }
      tag = register.log_find(Label { category, description }, intake)
      printing.logged(register, tag)
    })
    :inside(bag, category, description) => desk.update((edit register) => {
      tag = register.log_content(bag, Label { category, description }, day)
      printing.logged(register, tag)
    })
    :unpack(tag) => desk.update_find(tag, (edit register) => register.unpack(tag, day))
    :correct(tag, category) => desk.update((edit register) => {
      taken_out = register.correct(tag, category, day)
      printing.corrected(register.find_of(tag), tag, taken_out, day)
    })
    :transfer(tag, to) => desk.update_find(tag, (edit register) => register.transfer(tag, to, day))
    :lodge(tag, claimant) => desk.update((edit register) => {
      printing.logged_claim(register.lodge_claim(tag, claimant, day))
    })
    :uphold(id) =>
      desk.update_find(id.find_tag(), (edit register) => register.uphold_claim(id, day))
    :dismiss(id) =>
      desk.update_find(id.find_tag(), (edit register) => register.dismiss_claim(id, day))
    :waive(tag) => desk.update_find(tag, (edit register) => register.waive(tag, day))
    :give_back(tag) => desk.update_find(tag, (edit register) => register.end(tag, :returned, day))
    :release(tag) => desk.update_find(tag, (edit register) => register.end(tag, :released, day))
    :dispose(tag) => desk.update_find(tag, (edit register) => register.end(tag, :disposed, day))
    :search(category, lost) => printing.search(desk.load(), lost.loss(category), day)
    :report(category, name, contact, lost) => desk.update((edit register) => {
      id = register.log_report(lost.loss(category), Reporter { name, contact }, day)
      printing.logged_report(register, id, day)
    })
    :confirm(id, tag) => desk.update((edit register) => {
      printing.logged_claim(register.confirm_match(id, tag, day))
    })
    :rule_out(id, tag) => desk.update_find(tag, (edit register) => register.rule_out(id, tag, day))
    :close(id) => desk.update((edit register) => {
      register.close_report(id, day)
      "Closed report {id}.\n"
    })
    :reports => printing.open_reports(desk.load())
    :due(filter) => printing.duties(desk.load(), filter.place, day)
    :list(filter) => printing.inventory(desk.load(), filter.place, day)
    :show(tag) => printing.record(desk.load(), tag, day)
  }
}

fn read_rules(path: Path) -> Rules {
  source = io.read(path)
  Rules.from_json(source) catch cause { fail BadFile { what: "the rules", cause } }
}

// The register's file, and the day that a command is about.
data Desk { path: Path, day: Date, today: Date }

fn Desk.load(self) -> Register { decode(io.read(@path)) }

// Makes an entry and saves it, while other runs wait their turn. Returns what `enter` did.
fn Desk.update(self, enter: pure fn(edit Register) -> Text fails Refusal) -> Text {
  // A question may look ahead, but an entry that did could end someone's right early.
  claim before io.update(_, _, _, _) { @day <= @today }

  if @day > @today { fail FutureEntry {} }

  var output = ""
  io.update(@path, saved => {
    var register = decode(saved else fail io.error(@path, :missing))
    output = enter(edit register)
    json.encode(register).into_bytes()
  })

  output
}

// Makes an entry about an object, and returns a list of its whole find as that now stands.
fn Desk.update_find(self, tag: Tag, enter: pure fn(edit Register) fails Refusal) -> Text {
  @update((edit register) => {
    enter(edit register)
    printing.find(register.find_of(tag), @day)
  })
}

fn decode(saved: [u8]) -> Register {
  json.decode_saved<Register>(saved) catch cause { fail BadFile { what: "the register", cause } }
}
