// Builds pages for tests, by way of the file format.
import ./page { Page }
import ./page_file

pub fn rectangle(left: Int, top: Int, right: Int, bottom: Int) -> Text {
  "[[{left},{top}],[{right},{top}],[{right},{bottom}],[{left},{bottom}]]"
}

pub fn speech(id: Str, turn: Int, size: (Int, Int), speaker: (Int, Int)) -> Text {
  """
    \{"id":"{id}","turn":{turn},"width":{size.0},"height":{size.1},
    "speaker":[{speaker.0},{speaker.1}]}
    """
}

pub fn joined(entry: Str) -> Text { entry.replace(`"turn"`, `"joined":true,"turn"`) }

pub fn panel(corners: Str, speeches: [Text]) -> Text {
  "\{\"outline\":{corners},\"speeches\":[{speeches.join(",")}]}"
}

pub fn page_text(panels: [Text], faces: [Text] = [], direction: Str = "left_to_right") -> Text {
  outlines = faces.map(corners => "\{\"outline\":{corners}}")
  """
    \{"direction":"{direction}","panels":[{panels.join(",")}],"faces":[{outlines.join(",")}]}
    """
}

pub fn page_of(panels: [Text], faces: [Text] = [], direction: Str = "left_to_right") -> Page {
  page_file.parse(page_text(panels, faces, direction))
}

pub fn with_outline(source: Str, width: Str) -> Text {
  source.replace(`"faces"`, "\"style\":\{\"outline_width\":{width}},\"faces\"")
}

// The sizes for a page that's four times as large as the defaults suit.
pub fn in_print(source: Str) -> Text {
  style = `{"padding":16,"spacing":32,"tail_width":64,"tail_gap":48,"outline_width":8}`
  source.replace(`"faces"`, "\"style\":{style},\"faces\"")
}
