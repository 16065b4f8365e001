// The command line. This is the only module that reads files or prints.
import cli
import io
import json
import system
import ./drawing
import ./impossibility { is_impossible }
import ./page { Page }
import ./page_file
import ./report { Report, Unsolved, are_sound }
import ./rules { Balloon }
import ./solver
import ./verify

// Places a comic page's speech balloons and their tails, and proves the result.
type Command =
  | solve(page: cli.File)  // print a report with the layout and its evidence, as JSON
  | check(page: cli.File, report: cli.File)  // verify a report's evidence against its page
  | draw(page: cli.File, report: cli.File)  // verify a report's layout, and print it as SVG

Command is cli.Cli

table Exit   | code: u8 {
  done       | 0
  rejected   | 1
  unusable   | 2
  impossible | 3
  gave_up    | 4
}

// A file that can't be read or understood, or output that can't be written.
type Unusable { reason: Text }

fn complain(message: Str) { Log.line("balloons: {system.unquoted_line(message)}") }

fn read_bytes(file: cli.File) -> List<u8> {
  io.reader(file.path()).read_all() catch e { fail Unusable { reason: "{e}" } }
}

fn read_page(file: cli.File) -> Page {
  source = read_bytes(file)
  page_file.parse(source) catch e { fail Unusable { reason: "invalid page: {e.reason}" } }
}

fn read_report(file: cli.File) -> Report {
  source = read_bytes(file)
  Report.parse(source) catch e { fail Unusable { reason: "invalid report: {e}" } }
}

fn print(text: Str) {
  claim if succeeds { io.printed() == text.bytes }

  io.write_stdout(text) catch e { fail Unusable { reason: "the output is incomplete: {e}" } }
}

// What each exit code says of a page and its report.
spec fn Exit.is_verdict_on(self, page: Page, report: Report) -> Bool {
  match report {
    :solved(layout) => self == :done and rules.is_valid(page, layout.balloons)
    :unsolved(unsolved) => are_sound(page, unsolved.problems)
      and if unsolved.says_impossible() {
        self == :impossible and is_impossible(page)
      } else {
        self == :gave_up
      }
  }
}

// Standard output is the report's line of JSON, and nothing else.
spec fn has_printed(report: Report) -> Bool {
  io.printed() is some(output)
    and output.last() == '\n'
    and json.spells(output[..output.size - 1], report)
}

fn solve(page: Page) -> Exit {
  claim if succeeds and result == :impossible { is_impossible(page) }
  claim if succeeds {
    any report: Report { has_printed(report) and result.is_verdict_on(page, report) }
  }

  report = solver.solve(page)
  print("{report.text()}\n")
  prove has_printed(report)
  :unsolved(unsolved) = report else return :done
  for problem in unsolved.problems { complain(problem.describe()) }
  if unsolved.says_impossible() { :impossible } else { :gave_up }
}

fn accepts(page: Page, layout: [Balloon]) -> Bool {
  claim if result { rules.is_valid(page, layout) }

  faults = verify.faults(page, layout)
  for fault in faults { complain("rejected: {fault.describe(page)}") }
  faults.is_empty()
}

fn check(page: Page, report: Report) -> Exit {
  claim if succeeds and result == :done {
    report is :solved(layout) and rules.is_valid(page, layout.balloons)
  }

  claim if succeeds and result == :impossible {
    is_impossible(page) and report is :unsolved(unsolved) and are_sound(page, unsolved.problems)
  }

  match report {
    :solved(layout) => {
      if not accepts(page, layout.balloons) { return :rejected }
      count = layout.balloons.size.with_noun("balloon", "balloons")
      print("verified: {count}, and every rule holds\n")
      :done
    }
    :unsolved(unsolved) => check_problems(page, unsolved)
  }
}

fn check_problems(page: Page, unsolved: Unsolved) -> Exit {
  claim if succeeds { result != :done }
  claim if succeeds and result == :impossible {
    is_impossible(page) and are_sound(page, unsolved.problems)
  }

  if not unsolved.says_impossible() {
    complain("the search gave up, so there's nothing to verify")
    return :gave_up
  }

  if unsolved.problems.any(
    problem => problem is :impossible(claimed) and not claimed.holds_for(page)
  ) {
    complain("rejected: a proof of impossibility doesn't hold for this page")
    return :rejected
  }

  print("verified: the page has no layout\n")
  :impossible
}

fn draw(page: Page, report: Report) -> Exit {
  claim if succeeds and result == :done {
    report is :solved(layout)
      and rules.is_valid(page, layout.balloons)
      and io.printed() == drawing.svg(page, layout.balloons).text().bytes + ['\n']
  }

  claim if succeeds and result != :done { result == :rejected and print never called }

  :solved(layout) = report else fail Unusable { reason: "the report has no layout to draw" }
  if not accepts(page, layout.balloons) { return :rejected }
  print("{drawing.svg(page, layout.balloons).text()}\n")
  :done
}

fn run(command: Command) -> Exit {
  match command {
    :solve(page) => solve(read_page(page))
    :check(page, report) => check(read_page(page), read_report(report))
    :draw(page, report) => draw(read_page(page), read_report(report))
  }
}

fn main() -> u8 {
  command = cli.read<Command>("balloons") catch e { return cli.report(e) }
  exit = run(command) catch e {
    complain(e.reason)
    Exit.unusable
  }

  exit.code
}
