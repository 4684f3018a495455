// Whether the page has a phone's layout. layout.css decides that, and the build copies its query.

const sheet: Str = embed "../layout.css"
const query = first_query(sheet)

fn first_query(styles: Str) -> Text {
  rest = styles.cut_text("@media ").1 else panic("the style sheet has no query")
  rest.cut_text(" \{").0
}

pub fn is_laid_out() -> Bool { Window.matches_media(query) }
