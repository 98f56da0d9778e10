// The demo's history, and the edits that the command's tests make to it. They edit its text, so
// that the tests spell each field as a user would, and can write what no `History` could hold.

pub const street_json: Str = embed "../../demo/street.json"
pub const street_cleared: Str = embed "../../demo/street-cleared.txt"

pub data HistoryFile { json: Text }

pub fn street() -> HistoryFile { HistoryFile { json: street_json } }

// Every edit goes through here, so one that misses, or hits more than it was meant to, fails.
pub fn HistoryFile.replacing(self, part: Str, replacement: Str, times: Int = 1) -> HistoryFile {
  expect @json.count(part) == times
  HistoryFile { json: @json.replace(part, replacement) }
}

// Puts some items at the start of a list, such as "members".
pub fn HistoryFile.adding(self, list: Str, items: Str) -> HistoryFile {
  opening = "\"{list}\": ["
  @replacing(opening, "{opening}{items}, ")
}

// Each entry is a member's name and an amount, which other fields may follow.
fn list_amounts(entries: [(Str, Str)]) -> Text {
  entries.map(((name, amount)) => "\{ \"member\": \"{name}\", \"amount\": {amount} }").join(", ")
}

pub fn HistoryFile.with_payments(self, payments: [(Str, Str)]) -> HistoryFile {
  @adding("payments", list_amounts(payments))
}

pub fn HistoryFile.with_deposits(self, deposits: [(Str, Str)]) -> HistoryFile {
  @replacing(`"payments":`, "\"deposits\": [{list_amounts(deposits)}], \"payments\":")
}

pub fn HistoryFile.with_di_joining(self, date: Str) -> HistoryFile {
  @adding("members", "\{ \"name\": \"Di\", \"joined\": \"{date}\" }")
}

pub fn HistoryFile.with_leaver(self, name: Str, left: Str) -> HistoryFile {
  @replacing("\"name\": \"{name}\"", "\"name\": \"{name}\", \"left\": \"{left}\"")
}

pub fn HistoryFile.with_next_renewal(self, date: Str) -> HistoryFile {
  @replacing(`"next_renewal": "2027-01-01"`, "\"next_renewal\": \"{date}\"")
}

// Lists one more renewal, at the last one's base premium. Nobody has paid for it yet.
pub fn HistoryFile.with_2027(self) -> HistoryFile {
  @with_next_renewal("2028-01-01")
    .replacing(`1250 }`, `1250 }, { "starts": "2027-01-01", "base_premium": 1250 }`)
}

pub fn HistoryFile.with_discounts(self, year: Int, discounts: Str) -> HistoryFile {
  starts = "\"starts\": \"{year}-01-01\""
  @replacing(starts, "{starts}, \"discounts\": {discounts}")
}

// Ann and Bo have each paid 0.17 too little, and Cy 0.34 too much.
pub fn round_payments() -> HistoryFile {
  street().replacing("529.17", "529").replacing("1039.17", "1039").replacing("601.66", "602")
}

// Lists a 2027 renewal that brings these discounts, and has Bo pay for it.
pub fn discounted_in_2027(discounts: Str) -> HistoryFile {
  street().with_2027().with_discounts(2027, discounts).with_payments([("Bo", "1000")])
}

// Everyone who is still a member leaves on the day of the next renewal.
pub fn given_up() -> HistoryFile {
  street().with_leaver("Bo", "2027-01-01").with_leaver("Cy", "2027-01-01")
}
