#!/bin/sh
# Programs that would break the gate's rules, and that the compiler has to refuse.
set -eu

mkdir -p tmp
program=tmp/misuse.stet
trap 'rm -f "$program"' EXIT
failures=0

# Checks a program whose main has these lines, under a `with Gates`.
check() {
  {
    echo 'import phasegate { Gate, Gates }'
    echo 'fn main() {'
    echo '  with Gates = phasegate.new_locks(stripes: 1) {'
    printf '    %s\n' "$@"
    echo '  }'
    echo '}'
  } > "$program"
  verdict=$(stet check "$program" 2>&1)
}

# The first argument is the code of the error that's expected.
refused() {
  code=$1
  shift
  if check "$@" || ! echo "$verdict" | grep -q "error: $code:"; then
    echo "not refused with $code: $*"
    failures=$((failures + 1))
  fi
}

accepted() {
  if ! check "$@"; then
    echo "not accepted: $*"
    echo "$verdict"
    failures=$((failures + 1))
  fi
}

# The stale pass would leave in place of the other gate's writer, which has its slot and its ticket.
refused borrow-conflict \
  'var gate = Gate.new()' \
  'var others = List<Gate>()' \
  'var passes = List<phasegate.WritePass>()' \
  'if true {' \
  '  _stale = gate.write()' \
  '  gate = Gate.new()' \
  '  others.push(Gate.new())' \
  '  passes.push(others[0].write())' \
  '}' \
  '_second_writer = others[0].write(0s)'

# However a pass was got, its gate can go only once the pass has gone.
for pass in \
  'read(0)' \
  'read(0).upgrade()' \
  'write()' \
  'write().downgrade()' \
  'read_upgradable()' \
  'read_upgradable().upgrade()' \
  'read_upgradable().downgrade()'
do
  enter="pass = gates[0].$pass"
  for loss in '_ = take gates' 'gates[0] = Gate.new()' 'gates.clear()'; do
    refused borrow-conflict 'var gates: List<Gate> = [Gate.new()]' "$enter" "$loss"
    accepted 'var gates: List<Gate> = [Gate.new()]' "$enter" '_ = take pass' "$loss"
  done

  refused borrow-escapes '_pass = if true {' '  gate = Gate.new()' "  gate.$pass" '} else { return }'
  refused borrow-escapes "_pass = Gate.new().$pass"
done

# A joint pass keeps all of its gates, even one that it has left, but not the list that named them.
two='var a = Gate.new(), b = Gate.new()'
for mark in to_read to_write; do
  enter="var pass = phasegate.enter_all([a.$mark(), b.to_write()], 0)"
  for loss in '_ = take a' 'a = Gate.new()'; do
    refused borrow-conflict "$two" "$enter" "$loss" '_ = pass.downgrade(b)'
    refused borrow-conflict "$two" "$enter" "$loss"
    refused borrow-conflict "$two" "$enter" '_ = pass.leave_gate(a)' "$loss"
    accepted "$two" "$enter" '_ = pass.downgrade(b)' 'pass.leave()' "$loss"
  done

  refused borrow-escapes "_pass = phasegate.enter_all([Gate.new().$mark()], 0)"
done

some='var gates: List<Gate> = [Gate.new()]'
list='var list = gates.map(gate => gate.to_write())'
refused borrow-conflict "$some" "$list" '_pass = phasegate.enter_all(list, 0)' 'gates.clear()'
refused borrow-conflict "$some" "$list" 'gates.clear()' '_pass = phasegate.enter_all(list, 0)'
accepted "$some" "$list" '_pass = phasegate.enter_all(list, 0)' 'list.clear()'

# A pass for several gates has no upgrade.
refused unknown-member "$two" '_outcome = phasegate.enter_all([a.to_read()], 0).upgrade()'

# A plain reader's upgrade has its own reasons, so a match on the older ones still covers them all.
accepted 'gate = Gate.new()' \
  'match gate.read_upgradable().upgrade() {' \
  '  :upgraded(_) | :gave_up(_, :timed_out | :canceled) => {}' \
  '}'

# A copy of the locks would pass for the gate's own `with`, and let a second writer in.
refused unmet-trait \
  'locks = phasegate.new_locks(stripes: 1)' \
  'with Gates = copy locks {' \
  '  gate = Gate.new()' \
  '  _writer = gate.write()' \
  '  with Gates = copy locks {' \
  '    _neighbor = Gate.new()' \
  '    _second_writer = gate.write(0s)' \
  '  }' \
  '}'

# No lock can be copied, even where the compiler would do it unasked. They can still be moved.
make='locks = phasegate.new_locks(stripes: 1)'
refused unmet-trait "$make" '_each_threads = List.filled(2, locks)'
refused unmet-trait "$make" '_some = copy locks[1..]'
refused unmet-trait "$make" '_one = copy locks[1]'
refused borrow-conflict "$make" '_both = [locks, locks]'
accepted "$make" 'with Gates = take locks { Gate.new().write().leave() }'

[ "$failures" -eq 0 ]
