// The command line. This is the only module that reads files or prints.
import cli
import io
import json
import system
import ./blemishes
import ./drawing
import ./impossibility { is_impossible }
import ./page { Page }
import ./page_file
import ./report { Report, Unsolved, are_sound }
import ./rules { Balloon }
import ./solver
import ./verify

// Places a comic page's speech balloons and their tails, and proves the result.
type Command =
  | solve(page: cli.File)  // print a report with the layout and its evidence, as JSON
  | check(page: cli.File, report: cli.File)  // verify a report's evidence against its page
  | draw(page: cli.File, report: cli.File)  // verify a report's layout, and print it as SVG

Command is cli.Cli

table Exit   | code: u8 {
  done       | 0
  rejected   | 1
  unusable   | 2
  impossible | 3
  gave_up    | 4
}

// A file that can't be read or understood, or output that can't be written.
type Unusable { reason: Text }

fn complain(message: Str) { Log.line("balloons: {system.unquoted_line(message)}") }

// `source` is all that one read of the file gave.
spec fn was_read(file: cli.File, source: [u8]) -> Bool {
  any io.Reader.read_all(input, _) returned contents {
    input.name == file.path().display() and contents == source
  }
}

spec fn is_page_in(file: cli.File, page: Page) -> Bool {
  any source: List<u8> { was_read(file, source) and page_file.describes(source, page) }
    and page_file.is_one_conversation(page.speeches)
}

spec fn is_report_in(file: cli.File, report: Report) -> Bool {
  any source: List<u8> { was_read(file, source) and report.is_meant_by(source) }
}

fn read_bytes(file: cli.File) -> List<u8> {
  claim if succeeds { was_read(file, result) }

  io.reader(file.path()).read_all() catch e { fail Unusable { reason: "{e}" } }
}

fn read_page(file: cli.File) -> Page {
  claim if succeeds { is_page_in(file, result) }

  source = read_bytes(file)
  page_file.parse(source) catch e { fail Unusable { reason: "invalid page: {e.reason}" } }
}

fn read_report(file: cli.File) -> Report {
  claim if succeeds { is_report_in(file, result) }

  source = read_bytes(file)
  Report.parse(source) catch e { fail Unusable { reason: "invalid report: {e}" } }
}

fn print(text: Str) {
  claim if succeeds { io.printed() == text.bytes }

  io.write_stdout(text) catch e { fail Unusable { reason: "the output is incomplete: {e}" } }
}

// What each exit code says of a page and its report.
spec fn Exit.is_verdict_on(self, page: Page, report: Report) -> Bool {
  match report {
    :solved(layout) => self == :done and rules.is_valid(page, layout.balloons)
    :unsolved(unsolved) => are_sound(page, unsolved.problems)
      and if unsolved.says_impossible() {
        self == :impossible and is_impossible(page)
      } else {
        self == :gave_up
      }
  }
}

// Standard output is the report's line of JSON, and nothing else.
spec fn has_printed(report: Report) -> Bool {
  io.printed() is some(output)
    and output.last() == '\n'
    and json.spells(output[..output.size - 1], report)
}

spec fn has_reported(page: Page, exit: Exit) -> Bool {
  any report: Report { has_printed(report) and exit.is_verdict_on(page, report) }
}

fn warn(page: Page, layout: [Balloon]) {
  for blemish in blemishes.find(page, layout) { complain("warning: {blemish.describe(page)}") }
}

fn solve(page: Page) -> Exit {
  claim if succeeds { has_reported(page, result) }

  report = solver.solve(page)
  print("{report.text()}\n")
  if report is :solved(layout) { warn(page, layout.balloons) }
  :unsolved(unsolved) = report else return :done
  for problem in unsolved.problems { complain(problem.describe()) }
  for suggestion in unsolved.suggestions(page) { complain(suggestion) }
  if unsolved.says_impossible() { :impossible } else { :gave_up }
}

fn accepts(page: Page, layout: [Balloon]) -> Bool {
  claim if result { rules.is_valid(page, layout) }

  faults = verify.faults(page, layout)
  for fault in faults { complain("rejected: {fault.describe(page)}") }
  faults.is_empty()
}

fn check(page: Page, report: Report) -> Exit {
  claim if succeeds and result != :rejected { result.is_verdict_on(page, report) }

  match report {
    :solved(layout) => {
      if not accepts(page, layout.balloons) { return :rejected }
      count = layout.balloons.size.with_noun("balloon", "balloons")
      print("verified: {count}, and every rule holds\n")
      warn(page, layout.balloons)
      :done
    }
    :unsolved(unsolved) => check_problems(page, unsolved)
  }
}

fn check_problems(page: Page, unsolved: Unsolved) -> Exit {
  claim if succeeds { result != :done }
  claim if succeeds and result == :impossible {
    is_impossible(page) and are_sound(page, unsolved.problems)
  }

  if not unsolved.says_impossible() {
    complain("the search gave up, so there's nothing to verify")
    return :gave_up
  }

  if unsolved.problems.any(
    problem => problem is :impossible(claimed) and not claimed.holds_for(page)
  ) {
    complain("rejected: a proof of impossibility doesn't hold for this page")
    return :rejected
  }

  print("verified: the page has no layout\n")
  :impossible
}

// The report's layout is valid, and standard output is its picture.
spec fn has_drawn(page: Page, report: Report) -> Bool {
  report is :solved(layout)
    and rules.is_valid(page, layout.balloons)
    and io.printed() == drawing.svg(page, layout.balloons).text().bytes + ['\n']
}

fn draw(page: Page, report: Report) -> Exit {
  claim if succeeds and result == :done { has_drawn(page, report) }
  claim if succeeds and result != :done { result == :rejected and print never called }

  :solved(layout) = report else fail Unusable { reason: "the report has no layout to draw" }
  if not accepts(page, layout.balloons) { return :rejected }
  print("{drawing.svg(page, layout.balloons).text()}\n")
  :done
}

fn run(command: Command) -> Exit {
  claim if succeeds and command is :solve(file) {
    any read_page(_) returned page { is_page_in(file, page) and has_reported(page, result) }
  }

  claim if succeeds and result != :rejected and command is :check(page_path, report_path) {
    any check(page, report) returned _ {
      is_page_in(page_path, page)
        and is_report_in(report_path, report)
        and result.is_verdict_on(page, report)
    }
  }

  claim if succeeds and result != :rejected and command is :draw(page_path, report_path) {
    result == :done and any draw(page, report) returned _ {
      is_page_in(page_path, page) and is_report_in(report_path, report) and has_drawn(page, report)
    }
  }

  match command {
    :solve(page) => solve(read_page(page))
    :check(page, report) => check(read_page(page), read_report(report))
    :draw(page, report) => draw(read_page(page), read_report(report))
  }
}

fn main() -> u8 {
  claim if result == 0 { run returned :done }
  claim if result == 3 { run returned :impossible }
  claim if result == 4 { run returned :gave_up }
  claim before run(command) {
    not run called
      and any cli.read<Command>(_, _, _, _, _) returned given { identical(given, command) }
  }

  claim never uses Stdout except [run, cli.read, cli.report]

  command = cli.read<Command>("balloons") catch e { return cli.report(e) }
  exit = run(command) catch e {
    complain(e.reason)
    Exit.unusable
  }

  exit.code
}
