// What the tests paste or load. The rows go under the header ref,seq,last,start,secs.

// The two fragments of call A, which runs past the end of peak time.
pub const opening = "A,1,N,2027-01-04 17:59:00,100"
pub const ending = "A,2,Y,2027-01-04 18:00:40,30"

// Call A waits for its ending, and call B is whole.
pub const opening_and_b = "{opening}\nB,1,Y,2027-01-04 09:00:00,7"

// Two whole calls with one reference.
pub const monday = "A,1,Y,2027-01-04 10:00:00,90"
pub const tuesday = "A,1,Y,2027-01-05 10:00:00,30"

// The page saved this when its register had one call for each reference, and a switch had no reuse
// setting and couldn't be renamed. Run 1 has billed `monday`.
pub const one_call_billed: Str = embed "one_call_billed.json"

const scraps: List<Text> = [
  "A", "7", ",", ";", "|", "\t", "\"", "'", "=", "+", "-", "@", " ", "\u{a0}", "\u{feff}", "\u{0}",
  "\u{b}", "\u{2028}", "é", "\r", "\n", "＝", "switch",
]

// Makes a text of what's most likely to upset a CSV file.
pub fn scrawl(picks: [u8]) -> Text {
  picks.first_items(12).map(pick => "{scraps[Int(pick) % scraps.size]}").join("")
}
