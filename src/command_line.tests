test "the options' names are all found in the help, and nothing else is" {
  expect option_names.join(" ")
    == "-r --range -i --input -f --from --within --worst -n --examples -a --all -w --work -h --help"
}

fn name_as_value(line: Str) -> Int? { find_name_as_value(line.words().list()) }

test name_as_value {
  "--range --worst"          => 1
  "double -ar -h"            => 2
  "--range -inf..0 --worst"  => none
  "--range=-r --worst"       => none
  "--from --worst"           => none
  "-r -ar --worst"           => none
  "-r -ar --worst -i --all"  => 4
  "-i --input --input --all" => 1
}
