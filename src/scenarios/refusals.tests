// Command lines that are refused, and what's said of each.
import shlex
import server/scenarios { CommandResult, run_command }
import ../main { with_tool }

fn refused(message: Str) -> CommandResult {
  CommandResult { exit_code: 2, stderr: "reround: {message}\n" }
}

// Every option's names, as --help lists them.
fn listed_names() -> List<Text> {
  run_command("--help").stdout
    .lines()
    .filter(line => line.starts_with("  -"))
    .flat_map(line => line.words().map(word => Text(word.trim_suffix(","))))
    .filter(word => word.starts_with("-"))
}

// Each way to name --range or --input, and its long name.
fn each_number_option() -> (Str, Str) {
  each(
    ("--range", "--range"),
    ("-r", "--range"),
    ("-ar", "--range"),
    ("--input", "--input"),
    ("-i", "--input"),
  )
}

const word_parts: List<Text> = ["-", ".", "..", "/", "=", "1", "a", "h", "w", "inf", "work", " "]

test "a bad command line is refused, with its reason" with scenarios {
  with_tool(() => {
    expect run_command("-i 1 double flaot") == refused("flaot: no such format (--help lists them)")
    expect run_command("-i 1 -f bits=0 double float")
      == refused("--from bits=0: the precision has to be from 1 to 4096")
    expect run_command("-i 0.1 -f double float half")
      == refused("0.1 isn't a value of the --from format")
    expect run_command("-i one double float").stderr.starts_with("reround: 'one' isn't a number")
    expect run_command(each("double float", "-i 1 -r 1..2 double float"))
      == refused("give either --range or --input")
    expect run_command("-r 1 double float") == refused("a range is written LOW..HIGH")
    expect run_command("-r 0...5 double float")
      == refused("a range has just two dots, as in 0..0.5")
    expect run_command("-r 2..1 double float") == refused("the range starts above its end")
    expect run_command("-r 1.1..1.2 -f bits=2 double float")
      == refused("the range holds no value of the --from format")
    expect run_command("-i 1 float").stderr.contains("a chain needs at least two formats")
  })
}

test "a tolerance has to be a whole number in decimal digits" with scenarios {
  with_tool(() => {
    for bad in ["-1", "-0", "+1", "1.0", "1e3", "0x10", "1_000", "infinity", "٣", ""] {
      expect run_command("-i 1 --within={bad} double float")
        == refused("--within {bad}: expected a whole number, such as 0 or 3")
    }
  })
}

test "a fraction that can't be read is refused, and quoted" with scenarios {
  with_tool(() => {
    text = each(
      "1/0",
      "0/0",
      "1/000",
      "/",
      "1/",
      "/2",
      "-/2",
      "1/2/3",
      "1//2",
      "1.5/2",
      "1./2",
      "1/2.0",
      "1e3/2",
      "1/2e3",
      "0x10/2",
      "1/0x10",
      "1/-2",
      "1/+2",
      "+-1/2",
      "1_0/2",
    )
    option = each("--input {text}", "--range 0..{text}", "--range {text}..9")
    expect run_command("{option} double float") == refused(
      "'{text}' isn't a number such as 0.25, -1e-9 or 0x1.8p3, with an exponent within 200000 of 0, or a fraction such as -1/3, of whole decimal numbers whose second is above 0 and has no sign"
    )
  })
}

test "a fraction has to be an input, or in order, and other options take none" with scenarios {
  with_tool(() => {
    expect run_command("--input 1/8 --from field=3,2 double float")
      == refused("1/8 isn't a value of the --from format")
    expect run_command("-i 2/6 -f decimal128 double float")
      == refused("2/6 isn't a value of the --from format")
    expect run_command("-r 1/3..1/3 -f double double float")
      == refused("the range holds no value of the --from format")
    expect run_command(
      "-r {each("1/2..1/3", "1/3..0.33333333333333333333", "-1/7..-1/6")} double float"
    ) == refused("the range starts above its end")
    expect run_command("-r 0...5/2 double float")
      == refused("'0...5/2': a range has just two dots, as in 0..0.5")
    expect run_command("--input --worst double float").stderr.contains("--input needs a value")
    option = each("--within 4/2", "--examples 4/2", "--work 4/2", "bits=48/2", "-f field=4,4/2")
    result = run_command("-r 0..1 {option} double float")
    expect result.exit_code == 2 and result.stdout == ""
  })
}

test "an option that's given twice is refused by name, even with the same value" with scenarios {
  with_tool(() => {
    (arguments, name) = each(
      ("-r 0..1 --range 1..1e39 --from digits=7", "--range"),
      ("--range=0..1 -r0..1", "--range"),
      ("-i 1 --input 1", "--input"),
      ("-r 0..1 --from half -f float", "--from"),
      ("-r 0..1 --within 0 --within=0", "--within"),
      ("-r 0..1 -n 3 --examples 3", "--examples"),
      ("-r 0..1 -w 9 -w 9", "--work"),
    )
    expect run_command("{arguments} double float") == refused("{name} was given twice (see --help)")
  })
}

test "a bad number that starts with a dash is quoted, and isn't said to be missing" with scenarios {
  with_tool(() => {
    (arguments, quote) = each(
      ("--range -inf..inf", "'-inf'"),
      ("--input -./2", "'-./2'"),
      ("--input --1/2", "'--1/2'"),
    )
    result = run_command("{arguments} double float")
    expect result.exit_code == 2 and result.stdout == ""
    expect result.stderr.starts_with("reround: {quote} isn't a number")
  })
}

test "a word after --range or --input is read as it is after =, if it's no option's name" (
  parts: List<u8>,
) with scenarios {
  with_tool(() => {
    word = "-" + parts.first_items(5).map(n => word_parts[Int(n) % word_parts.size]).join("")
    if listed_names().has(word) { return }

    (name, long_name) = each_number_option()
    rest = each("--work 0 double float", "--work 0 float")
    expect run_command("{shlex.join([name, word])} {rest}")
      == run_command("{shlex.join(["{long_name}={word}"])} {rest}")
  })
}

test "a value is said to be missing before any option's name, and at the end" with scenarios {
  with_tool(() => {
    (name, long_name) = each_number_option()
    names = listed_names()
    expect names.has("-h") and names.has("--within")
    expect run_command("{name} --worst double float").stderr.contains("needs a value")
    for next in names + [""] {
      result = run_command("double float {name} {next}")
      expect result.exit_code == 2 and result.stdout == ""
      expect result.stderr.starts_with("reround: {long_name} needs a value after it")
      expect not run_command("double float {long_name}={next}").stderr.contains("needs a value")
    }
  })
}
