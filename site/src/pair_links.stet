// How a list tells its pairs apart, and links to each one's screen.
import avatar { Avatar }

pub fn key_of(apprentice_id: Str, stylist_id: Str) -> Text { "{apprentice_id}/{stylist_id}" }

pub fn address(apprentice_id: Str, stylist_id: Str) -> Href {
  "/pairs/{apprentice_id}/{stylist_id}"
}

// The first cell of a pair's row in a table, which makes the whole row a link.
pub view ApprenticeCell(name: Str, apprentice_id: Str, stylist_id: Str) {
  <span class="row named">
    <Avatar name={name}/>
    <a class="row-link" href={address(apprentice_id, stylist_id)}>{name}</a>
  </span>
}
