import json
import test_tabs { css, open_tab }
import ../pages { add_north_batch, add_older_held_file, older_header, only_line, open_empty }
import ../workbench { Switch, Workbench }

test "a held file's clock correction that isn't used is pointed out" with test_tabs {
  set_time_limit(5m)
  tab = open_empty()
  add_north_batch(tab, "A,2,Y,2027-01-04 18:35:00,60")
  add_older_held_file(tab, "North,A,1,no,2027-01-04 18:30:00,300,,,-3600,,")
  expect only_line(tab) == "A North Off-peak 2027-01-04 18:30:00 2027-01-04 18:36:00 360 0 360"
  warning = "“held.csv” corrects North's clock by −1:00:00 (-3,600 s). The switch's own correction is +0:00:00 (0 s), and that's what is used."
  expect tab.texts(css(".batches li:nth-child(2) .clock-warning")) == [warning]
  tab.click("Close run 1")
  expect tab.texts(css("dialog .clock-warning")) == [warning]
  expect not tab.is_disabled("Close the run")

  for button in ["Cancel", "Set up North"] { tab.click(button) }
  tab.type("By", "1:00:00")
  tab.click("Save switch")
  expect only_line(tab) == "A North Peak 2027-01-04 17:30:00 2027-01-04 17:36:00 360 0 360"
  tab.click("Close run 1")
  expect tab.count(css(".clock-warning")) == 0
}

test "an older held file ends a call by its column last, with no warning" with test_tabs {
  set_time_limit(5m)
  tab = open_empty()
  add_north_batch(tab, "Z,2,Y,2027-01-04 09:00:00,1")
  tab.click("Remove Pasted batch")
  add_older_held_file(tab, "North,D,2,yes,2027-01-04 12:15:00,30,,,0,,")
  add_north_batch(tab, "D,1,N,2027-01-04 12:00:00,900")
  expect only_line(tab) == "D North Peak 2027-01-04 12:00:00 2027-01-04 12:15:30 930 30 960"
  tab.click("Close run 1")
  expect tab.count(css(".alert")) == 0
}

table Spelling | written: Str | switch: Str | own: Int {
  north        | "North"      | "North"     | 0
  shouted      | "NORTH"      | "North"     | 0
  south        | "South"      | "South"     | 5
}

table Statement | cell: Str | seconds: Int? {
  blank         | ""        | none
  zero          | "0"       | 0
  five          | "5"       | 5
  back          | "-5"      | -5
}

fn in_words(seconds: Int) -> Text {
  "{if seconds < 0 { "−" } else { "+" }}0:00:0{seconds.abs()} ({seconds} s)"
}

type Rows = List<(Spelling, Statement)>

// Returns a workbench with two held files, and the warnings that each of them should get.
fn with_held_files(files: (Rows, Rows)) -> (Workbench, List<List<Text>>) {
  var bench = Workbench {
    switches: [Switch { name: "North" }, Switch { name: "South", correction: 5 }],
  }

  var expected = List<List<Text>>()
  for name, rows in Map.of([("a", files.0), ("b", files.1)], pair => pair) {
    var text = "{older_header}", warnings = Set<Text>()
    for (spelling, stated) in rows {
      text.add("\n{spelling.written},A,2,no,2027-01-04 18:30:00,9,,,{stated.cell},,")
      if stated.seconds is some(seconds) and seconds != spelling.own {
        warnings.add(
          "“{name}” corrects {spelling.switch}'s clock by {in_words(seconds)}. "
            + "The switch's own correction is {in_words(spelling.own)}, and that's what is used."
        )
      }
    }

    bench.put_batch(Batch { name, switch: none, text })
    expected.push(warnings.keys())
  }

  (bench, expected)
}

test "each correction that any row states is pointed out once, unless it's the switch's own" (
  files: (Rows, Rows),
) {
  (bench, expected) = with_held_files(files)
  for i, batch in bench.batches {
    expect bench.overruled_in(batch).map(clash => warning_of(batch.name, clash)) == expected[i]
  }
}

test "each held file's warnings are beside it, and all of them are in the closing dialog"
    with test_tabs {
  every_row = Spelling.all.flat_map(spelling => Statement.all.map(stated => (spelling, stated)))
  (bench, expected) = with_held_files((every_row, [(:south, :zero)]))
  expect expected.map(warnings => warnings.size) == [4, 1]
  tab = open_tab("/")
  tab.store_file("workbench/current", json.encode(bench).bytes)
  for i, warnings in expected {
    expect tab.texts(css(".batches li:nth-child({i + 1}) .clock-warning")) == warnings
  }

  tab.click("Close run 1")
  expect tab.texts(css("dialog .clock-warning")) == expected[0] + expected[1]
}
