"""What the scripts play on. site/src/rules/helpers.tests has these too, and says what's in them."""

PUZZLE_A = "..96723..8......1..5.........63....5...4.7...1....92.........3..8......6..42839.."

# This is a position, as the page saves one.
MANY_WAYS = "1hgdbc569492g561c8c561h924gec964g8b1g64b1hiec218i356g4h4c5ibg169g5c614h2621hgdci5"
