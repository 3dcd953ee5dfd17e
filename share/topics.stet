// What a question is about.

pub table Topic | label: Str {
  out           | "Out and about"
  play          | "Play and sport"
  home          | "At home"
  food          | "Food and drink"
  screens       | "Screens"
  friends       | "Friends"
  other         | "Other"
}
