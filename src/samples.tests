// Letters for the tests. Each writer's number picks the words in the blanks.
const names: List<Text> = [
  "Ann Lee", "Bo Diaz", "Cy O'Neil", "Di Wu", "Ed J. Fox", "Flo Ray", "Gus",
]

const towns: List<Text> = ["Dayton", "Akron", "New Albany", "Lima", "St. Marys"]
const jobs: List<Text> = ["nurse", "retired teacher", "farmer"]

pub fn rivers_letter(writer: Int, addition: Str = "") -> Text {
  """
    Dear Senator Park,

    I am a {jobs[writer % 3]} who lives in {towns[writer % 5]}. Our rivers supply the water that we drink.
    {addition}
    Please vote for the Clean Rivers Act this spring.

    Sincerely,
    {names[writer % 7]}
    """
}

pub fn trains_letter(writer: Int, addition: Str = "") -> Text {
  "The train to {towns[writer % 5]} is always late. Riders deserve a railway that works. "
    + "Fund passenger rail in the next budget. {addition}"
}

pub fn with_plea(writer: Int) -> Text {
  rivers_letter(writer, if writer == 0 { "My well is dry." } else { "" })
}

pub const rivers_form =
  "Our rivers supply the water that we drink. Please vote for the Clean Rivers Act this spring."

pub fn night_train(town: Str) -> Text {
  "I ride the night train from {town} to work every single week. Please keep it running."
}

const report_link = "https://rivers.example.org/reports/2027/state-of-our-water.pdf"

// `gap` is a line feed in a copy that's wrapped at 72 columns.
pub fn with_link(gap: Str) -> Text {
  "Please vote for the Clean Rivers Act this spring.\n\n"
    + "The report at{gap}{report_link} shows{gap}that half of our rivers are unsafe."
}

pub const pension = "My pension has stopped."

pub const visa = "My wife's visa has been stuck since May."

pub const patient = "I am a cancer patient."
