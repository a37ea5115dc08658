# Releases a caller's program that makes just the named calls, and checks that each is answered. It
# says `must not panic`, which asks more of the package than README.md's examples do.
set -e

program() {
  cat <<'END'
must not panic

import quant/pricer

const contract = pricer.Contract {
  right: :call,
  style: :american,
  spot: 100.0,
  strike: 90.0,
  years: 1.0,
  rate: 0.05,
  dividends: [pricer.Dividend { years: 0.25, amount: 4.0 }],
}

fn main() {
END
  for call; do
    case $call in
      implied_volatilities) arguments='[pricer.Quote { contract, price: 15.0 }]' ;;
      decays) arguments='[pricer.Option { contract, volatility: 0.2 }], 0.5' ;;
      *) arguments='[pricer.Option { contract, volatility: 0.2 }]' ;;
    esac
    printf '  if pricer.%s(%s)[0] is :ok(_) {\n' "$call" "$arguments"
    printf '    Console.print("%s")\n  }\n' "$call"
  done
  echo '}'
}

printed=$(program "$@" | sh test/support/release_program.sh)
[ "$(echo $printed)" = "$*" ] || { echo "of $*, just these were answered: $printed"; exit 1; }
