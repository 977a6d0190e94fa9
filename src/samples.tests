// Letters for the tests. Each writer's number picks the words in the blanks.
const names: List<Text> = [
  "Ann Lee", "Bo Diaz", "Cy O'Neil", "Di Wu", "Ed J. Fox", "Flo Ray", "Gus",
]

const towns: List<Text> = ["Dayton", "Akron", "New Albany", "Lima", "St. Marys"]
const jobs: List<Text> = ["nurse", "retired teacher", "farmer"]

pub fn rivers_letter(writer: Int, addition: Str = "") -> Text {
  """
    Dear Senator Park,

    I am a {jobs[writer % 3]} who lives in {towns[writer % 5]}. Our rivers supply the water that we drink.
    {addition}
    Please vote for the Clean Rivers Act this spring.

    Sincerely,
    {names[writer % 7]}
    """
}

pub fn trains_letter(writer: Int, addition: Str = "") -> Text {
  "The train to {towns[writer % 5]} is always late. Riders deserve a railway that works. "
    + "Fund passenger rail in the next budget. {addition}"
}
