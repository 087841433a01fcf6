// How a flat is described, wherever it's shown.
import ../../share/homes { Flat }
import ./wording

pub fn title(flat: Flat) -> Text { "{wording.rooms(flat.rooms)} in {flat.district.title}" }

pub view FlatFacts(flat: Flat) {
  <p class="facts">
    <span class="badge">"{flat.area} m²"</span>
    <span class="badge">
      if flat.floor == 0 { "Ground floor" } else { "Floor {flat.floor}" }
    </span>
    if flat.is_step_free { <span class="badge">"Step-free"</span> }
    if flat.has_balcony { <span class="badge">"Balcony"</span> }
  </p>
}

pub view FlatDescription(flat: Flat) {
  if not flat.description.is_blank() { <p class="typed">{flat.description}</p> }
}
