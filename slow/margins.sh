#!/bin/sh
# Shrinks each margin for rounding in turn, in a copy of the package, and checks that a test fails.
# Run it from the package's folder after changing a bound or its tests. It takes a minute or two.
# With an argument, it tries only the margins whose lines have that text.
only=$1
copy=$(mktemp -d)
trap 'rm -rf "$copy"' EXIT
unnoticed=0

stet test core > /dev/null 2>&1 || { echo "the tests fail with no margin shrunk"; exit 2; }

# shrink MODULE OLD NEW
shrink() {
  case "$1 $2" in *"$only"*) ;; *) return ;; esac
  rm -rf "$copy/patches"
  mkdir "$copy/patches"
  cp -R package.stet patches.stet core tests "$copy/patches"
  OLD=$2 NEW=$3 awk '
    { at = index($0, ENVIRON["OLD"]) }
    at { $0 = substr($0, 1, at - 1) ENVIRON["NEW"] substr($0, at + length(ENVIRON["OLD"])); n++ }
    { print }
    END { exit n != 1 }
  ' "core/$1.stet" > "$copy/patches/core/$1.stet" || { echo "not on one line of $1: $2"; exit 2; }

  if (cd "$copy/patches" && stet test core 2>&1) | grep -q 'tests:[0-9]*: failed'; then
    echo "noticed    $1: $2 -> $3"
  else
    echo "UNNOTICED  $1: $2 -> $3"
    unnoticed=1
  fi
}

shrink numbers/gauge 'F32(16.0 * roundoff)' 'F32(8.0 * roundoff)'
shrink numbers/gauge 'underflow: F32 = 1e-30' 'underflow: F32 = 0.0'
shrink numbers/gauge 'mul_add(1.0 - margin, -square_doubts[k])' 'mul_add(1.0, -square_doubts[k])'
shrink numbers/gauge '-square_doubts[k]' '-0.5 * square_doubts[k]'
shrink numbers/gauge '+ total_doubts[k]' '+ 0.5 * total_doubts[k]'
shrink numbers/gauge 'energies[k] * (1.0 - margin)' 'energies[k]'
shrink numbers/gauge 'least_energy = energy * (1.0 - margin)' 'least_energy = energy'
shrink numbers/gauge '(1.0 - 2.0 * margin)' '(1.0 - margin)'
shrink numbers/gauge '(2.0 - distance) * (1.0 + margin)' '(2.0 - distance)'
shrink hunt/fourier '4.0 * F64(u64(@size)' '2.0 * F64(u64(@size)'
shrink hunt/kernel '3.0 * fourier.error()' '1.5 * fourier.error()'
shrink hunt/kernel 'F64(width + 16)' 'F64(width / 2 + 16)'
shrink hunt/kernel 'F64(width + 16)' 'F64(width)'
shrink hunt/tile '1.0 + margin * F32(@scratch.size + @width)' 'F32(1)'
shrink hunt/tile 'mul_add(growth, underflow)' 'mul_add(growth, 0.0 * underflow)'
shrink hunt/sweep ' doubts = row_of(k => lengths[k].mul_add(error,' ' doubts = row_of(k => lengths[k].mul_add(0.5 * error,'
shrink hunt/sweep 'square_lengths[k].mul_add(error,' 'square_lengths[k].mul_add(0.5 * error,'
shrink hunt/sweep 'lengths[k] * error' 'lengths[k] * 0.5 * error'
shrink hunt/sweep '@count.sqrt() / 1.01' '@count.sqrt()'
shrink hunt/closeup '/ batch + 16) * roundoff' '/ batch + 16) * roundoff / 2.0'
shrink hunt/closeup '(squares[k] + underflow).sqrt() * doubt' '(squares[k] + underflow).sqrt() * doubt / 2.0'
shrink hunt/closeup 'lengths[k] * mask_length' 'lengths[k] * mask_length / 2.0'
shrink hunt/closeup 'mul_add(doubt, underflow)' 'mul_add(doubt / 2.0, underflow)'
shrink hunt/closeup 'mul_add(doubt, underflow)' 'mul_add(doubt, 0.0)'
shrink hunt/closeup '1e-18 / gauge.scale' '1e-25 / gauge.scale'
shrink hunt/blocks '10.0 * F64.epsilon()' '5.0 * F64.epsilon()'
shrink hunt/sketch 'slack = 1e-5' 'slack = 1e-6'
shrink hunt/sketch 'length * length / roundoff' 'length * length'
shrink hunt/sketch 'weights.size) + 16) * roundoff' 'weights.size) + 16) * roundoff / 2.0'
shrink hunt/sketch 'length * F32(@count).sqrt()' 'length * F32(@count).sqrt() / 2.0'
shrink hunt/sketch 'squares * doubt + underflow' 'squares * doubt / 2.0 + underflow'
shrink hunt/sketch 'length * 2.0 * F64' 'length * 0.5 * F64'
shrink hunt/sketch 'mul_add(1.0 - margin, -@across)' 'mul_add(1.0, -@across)'
shrink hunt/sketch '(1.0 - margin) / energy' '1.0 / energy'
shrink hunt/sketch '.powi(2) * 1.001' '.powi(2)'
shrink hunt/sketch '.powi(2) + 0.001' '.powi(2)'
shrink hunt/sketch 'score_doubt: F32 = 1e-9' 'score_doubt: F32 = 0.0'
shrink numbers/correlation_bound '1e-11 + 16.0' '1e-12 + 16.0'
shrink numbers/correlation_bound '16.0 * n * n' '0.0 * n * n'
shrink numbers/correlation_bound 'least_safe_distance = 1e-100' 'least_safe_distance = 1e-200'
shrink numbers/correlation_bound 'greatest_safe_distance = 1e100' 'greatest_safe_distance = 1e200'
shrink numbers/median 'doubt = 4.0 * F64(items.size)' 'doubt = 0.0 * F64(items.size)'
shrink survey/spectrum '3 * 8 * u64' '3 * 4 * u64'
shrink survey/spectrum 'underflow = 1e-200' 'underflow = 0.0'
shrink survey/brackets '+ 2.0 * evidence.products.doubt' '+ evidence.products.doubt'
shrink survey/brackets 'slack = 1e-12 +' 'slack = 5e-13 +'
shrink survey/brackets '+ of_energies) *' '+ 0.5 * of_energies) *'
exit $unnoticed
