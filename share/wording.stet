// Wording that the server and the page both use.

// As in "Ann, Bo and Cy".
pub fn list_names(names: [Text]) -> Text {
  last = names.last() else return ""
  if names.size == 1 { last } else { "{names[..names.size - 1].join(", ")} and {last}" }
}
