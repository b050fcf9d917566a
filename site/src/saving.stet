// Saves a balloon as an SVG file, to place over the real art.
import browser
import ./house_style { Treatment }
import ./svg_text { fit_for_xml }

// The file is a copy of the specimen on the plate, without its scenery.
pub fn save_balloon(treatment: Treatment) {
  specimen = document.query_selector(".plate .as-{treatment.name}")
    else panic("every treatment is on the plate")
  holder = document.create_element("div")
  holder.append_child(specimen.clone_node(true))
  holder.query_selector(".backdrop")?.remove()
  balloon = holder.first_child else panic("the copy was just added")
  svg = fit_for_xml(XMLSerializer().serialize_to_string(balloon))
  Files.download(
    File([svg], "{treatment.title.lower_ascii().replace(" ", "-")}.svg", type: "image/svg+xml")
  )
}
