// The awl command. This is the only module that touches files and streams.
import cli
import io
import system
import ./accents
import ./binary
import ./conflicts { Conflict }
import ./contents { Contents }
import ./correspondences { Table }
import ./lines { Mistake }
import ./merge
import ./notation
import ./rename
import ./rule_notation
import ./rules { Rules }
import ./runs
import ./word_list { WordList }

// Builds and merges files of related words, lined up sound by sound.
type Command =
  | build(list: cli.File, Output)                   // make a binary file from a text list
  | show(file: cli.File, ShowOptions)               // print a binary file as a text list
  | apply(rules: cli.File, file: cli.File, Output)  // make the declared renames, splits and joins
  | merge(files: Files, MergeOptions)               // merge binary files into one
  | table(file: cli.File, languages: Languages)     // print the sound correspondences
  | conflicts(file: cli.File)                       // list what's still to be settled

data Output {
  out: cli.File,  // the binary file to write
}

data ShowOptions {
  accents: Text?,  // write tones as accents, such as "á=H a=L"
}

data MergeOptions {
  out: cli.File,     // the binary file to write
  rules: cli.File?,  // the renames, splits and joins to make
}

type Files = List<cli.File> where it.size >= 2, "at least two files are needed"
type Languages = List<Text> where Set.of(it).size != 1, "name at least two, or none for all"

Command is cli.Cli
MergeOptions is cli.Cli { out as "-o --out FILE", rules as "-r --rules FILE" }
Output is cli.Cli { out as "-o --out FILE" }
ShowOptions is cli.Cli { accents as "--accents ITEMS" }

type Refusal { message: Text }

const exit_done: u8 = 0
const exit_conflicts: u8 = 1
const exit_failed: u8 = 2

// Files are only changed by `save`, so its claims cover every command.
claim never uses files except [files.read, save]

fn main() -> u8 {
  command = cli.read<Command>("awl") catch e { return cli.report(e) }
  run(command) catch failure {
    message = match failure {
      Refusal(refusal) => refusal.message
      io.Error(e) => "{e.unquoted()}"
    }

    report(exit_failed, message)
  }
}

spec fn is_loaded(list: WordList, file: cli.File) -> Bool {
  any load(named) returned loaded { named == file and loaded.list == list }
}

spec fn are_loaded(declared: Rules, file: cli.File) -> Bool {
  any load_rules(named) returned loaded { named == file and identical(loaded, declared) }
}

spec fn is_loaded_and_renamed(list: WordList, file: cli.File, declared: Rules) -> Bool {
  any load(named) returned loaded {
    named == file and rename.is_renamed(loaded.list, list, declared.renames)
  }
}

spec fn is_applied(list: WordList, rules_file: cli.File, file: cli.File) -> Bool {
  any Rules.apply(declared, input) returned applied {
    applied == list
      and are_loaded(declared, rules_file)
      and is_loaded_and_renamed(input, file, declared)
  }
}

spec fn is_merged(list: WordList, files: [cli.File], rules_file: cli.File?) -> Bool {
  any merge.merge_lists(lists, declared) returned merged {
    merged == list
      and (if rules_file is some(file) {
        are_loaded(declared, file)
      } else {
        declared.renames.size == 0 and declared.splits.size == 0 and declared.joins.size == 0
      })
      and lists.size == files.size
      and every at in 0..files.size { is_loaded_and_renamed(lists[at], files[at], declared) }
  }
}

fn run(command: Command) -> u8 {
  // Each command saves just what its one step returned, and names all its inputs to `save`.
  claim before save(list, _, inputs) {
    match command {
      :build(source, _) => inputs.has(source)
        and any notation.parse(_) returned parsed { parsed == list }
      :apply(rules_file, file, _) =>
        inputs.has(rules_file) and inputs.has(file) and is_applied(list, rules_file, file)
      :merge(files, options) => (every file in files { inputs.has(file) })
        and (if options.rules is some(rules_file) { inputs.has(rules_file) })
        and is_merged(list, files, options.rules)
      else => false
    }
  }

  claim before print_conflicts(found) {
    command is :conflicts(file)
      and any load(named) returned loaded { named == file and loaded.conflicts == found }
  }

  match command {
    :build(source, output) => {
      list = parse_file(source, text => notation.parse(text))
      save(list, output.out, [source])
    }
    :show(file, options) => {
      if options.accents is some(items) {
        show_with_accents(file, items)
      } else {
        print(notation.print(load(file).list))
      }

      exit_done
    }
    :apply(rules_file, file, output) => {
      declared = load_rules(rules_file)
      list = load_renamed(file, declared, rules_file)
      save(declared.apply(list), output.out, [rules_file, file])
    }
    :merge(files, options) => merge_files(files, options)
    :table(file, languages) => {
      print(table_for(file, languages).print())
      exit_done
    }
    :conflicts(file) => print_conflicts(load(file).conflicts)
  }
}

fn show_with_accents(file: cli.File, items: Str) {
  // Nothing is printed but text that builds back to the file's list.
  claim before print(text) { notation.parse(text) returns read and is_loaded(read, file) }

  declared = accents.parse(items) catch bad { fail Refusal { message: "--accents: {bad.message}" } }
  list = load(file).list
  text = notation.print_with_accents(list, declared) catch unprintable {
    reason = "with these accents, {unprintable.subject} would read back differently"
    fail Refusal { message: "{file.text()}: {reason}" }
  }

  print(text)
}

fn merge_files(files: [cli.File], options: MergeOptions) -> u8 {
  var inputs = copy files, declared = Rules.empty()
  if options.rules is some(rules_file) {
    declared = load_rules(rules_file)
    inputs.push(rules_file)
  }

  var lists = List<WordList>()
  for at, file in files {
    invariant lists.size == at and every earlier in 0..at {
      is_loaded_and_renamed(lists[earlier], files[earlier], declared)
    }

    lists.push(load_renamed(file, declared, options.rules))
  }

  save(merge.merge_lists(lists, declared), options.out, inputs)
}

fn print_conflicts(found: [Conflict]) -> u8 {
  claim if succeeds {
    io.printed() == found.flat_map(
      conflict => "{conflict.kind.name}: {conflict.subject}: {conflict.detail}\n".bytes
    )
  }

  claim if succeeds {
    result == if found.size == 0 { 0 } else { 1 }
  }

  io.with_stdout(add => for conflict in found { add("{conflict.line()}\n") })
  if found.is_empty() { exit_done } else { exit_conflicts }
}

fn table_for(file: cli.File, languages: [Text]) -> Table {
  whole = load(file).correspondences
  if languages.is_empty() { return whole }

  whole.between(languages) catch unknown {
    fail Refusal { message: "{file.text()}: there's no language named \"{unknown.name}\"" }
  }
}

fn load_rules(file: cli.File) -> Rules { parse_file(file, text => rule_notation.parse(text)) }

// `rules_file` is where the rules came from, if there are any.
fn load_renamed(file: cli.File, declared: Rules, rules_file: cli.File?) -> WordList {
  list = load(file).list
  if declared.renames.is_empty() { return list }

  rename.apply(list, declared.renames) catch clash {
    source = rules_file else panic("renames only come from a rules file")
    place = "{source.text()}:{clash.line_number}"
    fail Refusal { message: "{place}: in {file.text()}, {clash.message}" }
  }
}

fn parse_file<T: Owned>(file: cli.File, parse: fn(Str) -> T fails Mistake) -> T {
  text = io.read_text(file.path())
  parse(text) catch mistake {
    fail Refusal { message: "{file.text()}:{mistake.line_number}: {mistake.message}" }
  }
}

fn load(file: cli.File) -> Contents {
  claim if succeeds {
    any io.read(path, _) returned read { path == file.path() and binary.decode(read) == result }
  }

  bytes = io.read(file.path())
  binary.decode(bytes) catch reason { fail Refusal { message: "{file.text()}: {reason.message}" } }
}

fn save(take list: WordList, out: cli.File, inputs: [cli.File]) -> u8 {
  // The file reads back as this list, with a conflict for each flagged join.
  claim before io.save(path, file, _) {
    path == out.path()
      and binary.decode(file) returns read
      and read.list == list
      and conflicts.lists_undone_joins(read.conflicts, list.alignments)
  }

  claim if succeeds { io.save returned _ }

  // It's only written once the system has said that it isn't one of the inputs.
  claim before io.save(path, _, _) {
    every input in inputs { io.is_same_file(input.path(), path) returned false }
  }

  claim never uses files except [files.read, io.save]

  // A flagged join is never reported as all being well.
  claim if succeeds and result != 1 {
    every aligned in list.alignments {
      every run: runs.Run { not conflicts.is_undone(aligned, run) }
    }
  }

  for input in inputs {
    if io.is_same_file(input.path(), out.path()) {
      fail Refusal { message: "{out.text()}: the output would overwrite an input" }
    }
  }

  saved = Contents.of(list)
  io.save(out.path(), binary.encode(saved))
  if saved.conflicts.is_empty() { return exit_done }

  count = saved.conflicts.size.with_noun("conflict", "conflicts")
  report(exit_conflicts, "wrote {out.text()} with {count}; see \"awl conflicts {out.text()}\"")
}

fn print(text: Str) { io.with_stdout(add => add(text)) }

fn report(exit_code: u8, message: Str) -> u8 {
  io.report(exit_code, "awl: {system.unquoted_line(message)}")
}
