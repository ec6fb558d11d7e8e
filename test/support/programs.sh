# Writes sound programs from the calls in calls.txt. Which of the package's claims Stet proves again
# in a project, and whether it can, depends on the calls that are made, the type of the candidates
# and what the program promises. So these vary all three.
. test/support/user.sh

all_calls=$(awk '!/^#/ { print $1 }' test/support/calls.txt)

for name in $(sed -n 's/^pub fn [A-Za-z]*\.\([a-z_]*\).*/\1/p' ./*.stet); do
  echo "$all_calls" | grep -qx "$name" || fail "calls.txt doesn't have $name"
done

# Takes a promise, a type for the candidates, and the names of some calls. The promise is `nothing`,
# `claims`, or the rest of a `must` line.
write_program() {
  promise=$1 type=$2
  shift 2
  case $promise in nothing | claims) ;; *) echo "must $promise" ;; esac
  echo 'import local/penalties { Constraint, Tuner }'

  # A program's own use of a function of std changes what Stet knows of the claims that call it.
  echo 'type Cost = Int where Int.min_value() < it < Int.max_value()'
  echo 'data Plan { rooms: Map<Int, Text>, comfort: F64, cost: Cost }'
  case $type in
    Int) echo 'const candidate = 4' ;;
    Text) echo 'const candidate: Text = "plan"' ;;
    'List<Int>') echo 'const candidate: List<Int> = [4, 2]' ;;
    Plan) echo 'const candidate = Plan { rooms: Map(), comfort: 0.5, cost: 7 }' ;;
  esac

  awk -F ' [|] ' -v names=" $* " -v promise="$promise" -v type="$type" '
    index(names, " " $1 " ") {
      print "fn use_" $1 "(edit tuner: Tuner<" type ">) {"
      if (promise == "claims") print "  claim " $3

      # A report can overflow its count, so this is how README.md says to make one.
      if (promise == "not panic" && $1 ~ /^report/) {
        print "  proved require tuner.report_count() < Int.max_value()"
        print "  claim never panics"
      }

      print "  _ = " $2 "\n}"
      uses = uses "  use_" $1 "(edit tuner) catch _ {}\n"
    }
    END {
      print "fn main() {\n  var tuner = Tuner<" type ">.new([Constraint {}])"
      print "  if Cost.of(tuner.patience) is none { return }\n" uses "}"
    }
  ' test/support/calls.txt
}

# Takes what write_program does. The ordinary proof comes first, since a release searches longer.
ship() {
  write_program "$@" | new_project
  if [ "${cached:-}" = nothing ]; then empty_cache; fi
  must_pass "the program for: $*" prove
  must_pass "the program for: $*" release
}
