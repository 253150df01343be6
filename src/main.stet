// The command line, and all reading and printing. The other modules use no ports.
import cli
import io
import system
import ./changeover { Changeover, Sources }
import ./class_report
import ./limits { limits_file }
import ./pairs_report
import ./reviews { reviews_file }
import ./sheet { Problem }
import ./syllabus_files { prerequisites_file, syllabus_file }
import ./timetable
import ./waivers { waivers_file }

// Finds what each class of pupils will miss or repeat while a school syllabus changes.
// FOLDER holds old.csv and new.csv (grade, topic, goal), switch.csv (grade, year)
// and prerequisites.csv (syllabus, topic, prerequisite), each with a heading row.
// It may also hold limits.csv (grade, limit, and optionally year)
// and waivers.csv (syllabus, grade, topic, and optionally from grade).
data Options { command: Command }

type Command =
  | pairs(folder: cli.File)      // show how the old topics pair with the new ones
  | review(folder: cli.File)     // print the uncertain matches as CSV, to fill in as reviews.csv
  | report(folder: cli.File)     // list what each class misses or repeats, and its bridging lessons
  | timetable(folder: cli.File)  // print every class's bridging lessons as CSV

Options is cli.Cli { command as "COMMAND" }

fn load(folder: Path) -> Changeover {
  Changeover.read(Sources {
    old_syllabus: io.read_text("{folder}/{syllabus_file(:outgoing)}"),
    new_syllabus: io.read_text("{folder}/{syllabus_file(:incoming)}"),
    prerequisites: io.read_text("{folder}/{prerequisites_file}"),
    switch_years: io.read_text("{folder}/{changeover.switch_file}"),
    reviews: read_if_present("{folder}/{reviews_file}"),
    limits: read_if_present("{folder}/{limits_file}"),
    waivers: read_if_present("{folder}/{waivers_file}"),
  })
}

fn read_if_present(file: Path) -> Text? {
  io.read_text(file) catch io.Error { reason: :missing, .. } { return none }
}

fn run(command: Command) -> Text {
  match command {
    :pairs(folder) => pairs_report.render(load(folder.path()))
    :review(folder) => {
      loaded = load(folder.path())
      reviews.write(loaded.curriculum, loaded.reviews, loaded.pairing.matches)
    }
    :report(folder) => class_report.render(load(folder.path()))
    :timetable(folder) => timetable.render(load(folder.path()))
  }
}

fn main() -> u8 {
  options = cli.read<Options>("changeover") catch e { return cli.report(e) }
  output = run(options.command) catch e {
    return match e {
      Problem(problem) => io.report(1, "changeover: {system.unquoted_line(problem.describe())}")
      io.Error(error) => io.report(2, "changeover: {system.unquoted_line(error.unquoted())}")
    }
  }

  io.with_stdout(add => add(output)) catch e {
    return io.report(3, "changeover: the output is incomplete: {e}")
  }

  0
}
