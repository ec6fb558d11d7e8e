# Writes sound programs from the calls in calls.txt. Which of the package's claims Stet proves again
# in a project, and whether it can, depends on the calls that are made, the type of the candidates
# and what the program promises. So these vary all three.
. test/support/user.sh

all_calls=$(awk '!/^#/ { print $1 }' test/support/calls.txt)

for name in $(sed -n 's/^pub fn [A-Za-z]*\.\([a-z_]*\).*/\1/p' ./*.stet); do
  echo "$all_calls" | grep -qx "$name" || fail "calls.txt doesn't have $name"
done

# Writes the top of a program, with a constant called `candidate`. Takes a promise and the type of
# the candidates. The promise is `nothing`, `claims`, or the rest of a `must` line.
write_declarations() {
  case $1 in nothing | claims) ;; *) echo "must $1" ;; esac
  echo 'import local/penalties { Constraint, Tuner }'
  echo 'type Cost = Int where Int.min_value() < it < Int.max_value()'
  echo 'data Plan { rooms: Map<Int, Text>, comfort: F64, cost: Cost }'
  case $2 in
    Int) echo 'const candidate = 4' ;;
    Text) echo 'const candidate: Text = "plan"' ;;
    'List<Int>') echo 'const candidate: List<Int> = [4, 2]' ;;
    Plan) echo 'const candidate = Plan { rooms: Map(), comfort: 0.5, cost: 7 }' ;;
  esac
}

# Takes a promise, a type and the names of some calls. If `int_limits` is among them, the program
# uses Int's limits too, which changes what Stet knows of any claim that calls those.
write_program() {
  promise=$1 type=$2
  shift 2
  write_declarations "$promise" "$type"
  awk -F ' [|] ' -v names=" $* " -v promise="$promise" -v type="$type" '
    index(names, " " $1 " ") {
      print "fn use_" $1 "(edit tuner: Tuner<" type ">) {"
      if (promise == "claims") print "  claim " $3

      # A report can overflow its count, so this is how README.md says to make one.
      if (promise == "not panic" && $1 ~ /^report/) {
        print "  proved require tuner.report_count() < Int.max_value()"
        print "  claim never panics"
      }

      print "  _ = " $2 "\n}"
      uses = uses "  use_" $1 "(edit tuner) catch _ {}\n"
    }
    END {
      print "fn main() {\n  var tuner = Tuner<" type ">.new([Constraint {}])"
      if (index(names, " int_limits ")) print "  if Cost.of(tuner.patience) is none { return }"
      print uses "}"
    }
  ' test/support/calls.txt
}

# Starts a project for the program that write_program makes of these arguments.
new_program() { write_program "$@" | new_project "the program for: $*"; }
