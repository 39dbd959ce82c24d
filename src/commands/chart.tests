// What `chart` measures, and how it shows that.
import server/scenarios { CommandResult, run_command, start_command, write_file }
import ./helpers {
  numbered_lines, poem, printed, refused, run_words, sample, strands_lost, with_spares,
  with_strands,
}

type Digits = Int where 0 <= it <= 999
type Exponent = Int where 3 <= it <= 12
type Steps = Int where 1 <= it <= 4

// The first word of each of a chart's rows.
fn levels_shown(sweep: Str) -> List<F64> {
  rows = run_words("chart poem --strand-bytes 72 --parity 0 --trials 1 {sweep}").stdout
  rows.replace(",", " ").lines()[1..].map(row => {
    row.cut(' ').0.to_float() else panic("a row starts with its noise")
  })
}

fn strands_rebuilt(outcome: CommandResult) -> Int {
  rest = outcome.stdout.cut_text("rebuilt ").1 else return 0
  rest.cut(' ').0.to_int() else panic("a count follows")
}

test "chart draws success against noise" with scenarios {
  with_strands(() => {
    expect run_command("chart poem --strand-bytes 16 --to 0.3 --steps 1 --trials 2") == printed("""
       noise  strands recovered                                  files
      0.0000  │████████████████████████████████████████│ 100.0%  2/2
      0.3000  │                                        │   0.0%  0/2
      """)
  })
}

test "chart holds the rates that it's given, and varies the others" with scenarios {
  with_strands(() => {
    sweep = "--from 0.02 --to 0.62 --steps 1 --trials 1 --insert 0.01 --misread 0 --csv"
    expect run_command("chart poem --strand-bytes 36 {sweep}") == printed("""
      noise,insert,drop,misread,strands_recovered,strands,files_recovered,files
      0.02,0.01,0.02,0,2,2,1,1
      0.62,0.01,0.62,0,0,2,0,1
      """)
  })
}

test "a chart with spares counts only the file's own strands" with scenarios {
  with_spares(() => {
    expect run_command("chart file --strand-bytes 4 --spares 100 --lose 0.2 --to 0.01 --steps 1")
      == printed("""
         noise  strands recovered                                  files
        0.0000  │████████████████████████████████████████│ 100.0%  5/5
        0.0100  │████████████████████████████████████████│ 100.0%  5/5
        """)

    sweep = "--insert 0 --misread 0 --to 1 --steps 1 --trials 2 --csv"
    expect run_command("chart file --strand-bytes 4 --spares 10 {sweep}") == printed("""
      noise,insert,drop,misread,strands_recovered,strands,files_recovered,files,strands_rebuilt
      0,0,0,0,516,516,2,2,0
      1,0,1,0,0,516,0,2,0
      """)
  })
}

test "a chart shows what a tight screen costs" with scenarios {
  with_strands(() => {
    write_file("file", numbered_lines(8))
    sweep = "--to 0.04 --steps 2 --trials 2 --csv"
    expect run_command("chart file --strand-bytes 4 {sweep} --length-slack 3") == printed("""
      noise,insert,drop,misread,strands_recovered,strands,files_recovered,files
      0,0,0,0,40,40,2,2
      0.02,0.02,0.02,0.02,25,40,0,2
      0.04,0.04,0.04,0.04,26,40,0,2
      """)
  })
}

// Each noise is about the most that its design or its slack can bear, so that some strands are
// lost. The design with spares has one group, so a trial that loses the file rebuilds nothing.
test "a chart's trials are what damage and recover do" with scenarios {
  (strand_bytes, design, noise, rates, decoder, trials) = each(
    (4, "", "0.05", "--lose 0.1", "", 3),
    (4, "", "0.08", "", "", 3),
    (6, "--parity 50 --watermark 7", "0.07", "--misread 0.01", "", 3),
    (6, "", "0.06", "--insert 0.03", "--band 3", 3),
    (4, "", "0.03", "--insert 0.01 --lose 0.1", "--length-slack 3", 3),
    (4, "", "0.005", "--insert 0 --misread 0", "--length-slack 0", 3),
    (4, "--spares 20", "0.05", "--lose 0.2", "", 6),
  )

  with_strands(() => {
    encoding = "--strand-bytes {strand_bytes} {design}"
    expect run_words("encode poem -o tube {encoding}").exit_code == 0
    tried = trials * poem.size / strand_bytes
    var strands = tried, files = 0, rebuilt = 0
    for seed in 5..5 + trials {
      expect run_words("damage tube -o reads --noise {noise} --seed {seed} {rates}").exit_code == 0
      outcome = run_words("recover reads -o back {decoder}")
      strands -= strands_lost(outcome)
      files += Int(outcome.exit_code == 0)
      rebuilt += strands_rebuilt(outcome)
    }

    expect 0 < strands < tried
    var counts = ",{strands},{tried},{files},{trials}"
    if design.contains("--spares") {
      expect 0 < files < trials and rebuilt > 0
      counts.add(",{rebuilt}")
    }

    sweep = "--from {noise} --to 0 --steps 1 --trials {trials} --seed 5 --csv"
    rows = run_words("chart poem {encoding} {sweep} {rates} {decoder}").stdout
    expect rows.lines()[1].ends_with(counts)
  })
}

test "a fine sweep's rows say which noise they're for" with scenarios {
  with_strands(() => {
    expect levels_shown("--to 0.00008 --steps 2") == [0.0, 0.00004, 0.00008]

    write_file("file", sample)
    expect run_command("chart file --strand-bytes 4 --to 0.00008 --steps 2 --trials 2")
      == printed("""
           noise  strands recovered                                  files
        0.000000  │████████████████████████████████████████│ 100.0%  2/2
        0.000040  │████████████████████████████████████████│ 100.0%  2/2
        0.000080  │████████████████████████████████████████│ 100.0%  2/2
        """)
  })
}

test "a bar's label can't be taken for another level, or for no noise" (
  from: Digits,
  to: Digits,
  exponent: Exponent,
  steps: Steps,
) with scenarios {
  with_strands(() => {
    sweep = "--from {from}e-{exponent} --to {to}e-{exponent} --steps {steps}"
    (labels, levels) = (levels_shown(sweep), levels_shown("{sweep} --csv"))
    expect labels.size == steps + 1
    for i, label in labels {
      error = (label - levels[i]).abs()
      expect error <= levels[i] / 10.0
      for other in levels {
        expect other == levels[i] or error <= (other - levels[i]).abs() / 10.0
      }
    }
  })
}

test "chart refuses a sweep that would show nothing" with scenarios {
  with_strands(() => {
    write_file("empty", "")
    expect run_command("chart empty") == refused("empty is empty, so it has no strands to chart")
    expect run_command("chart poem --insert 0 --drop 0 --misread 0")
      == refused("every rate is fixed, so leave one out for the chart to vary")
    for options in ["--steps 0", "--trials 0", "--to 2", "--lose 2"] {
      expect run_command("chart poem {options}").exit_code == 2
    }
  })
}

test "chart stops quietly when its reader goes away" with scenarios {
  with_strands(() => {
    process = start_command("chart poem --strand-bytes 16")
    process.close_output()
    expect process.wait_for_exit(1m) == 141
  })
}
