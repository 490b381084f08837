// The JSON that the scenes send.
import json

// README.md's example. Its second panel is taller than a new slice, and has a balloon on it.
pub const sample_episode = `{"title":"1화","artist":"mina","slice_heights":[1500,900],`
  + `"panels":[{"top":0,"bottom":900},{"top":900,"bottom":2400}],`
  + `"balloons":[{"top":1800,"bottom":2000}],`
  + `"comments":[{"id":"c1","slice":1,"x":40,"y":450}]}`

// These rows are just above the sample's balloon, and take in its cut.
pub const face: (Int, Int) = (1700, 1850)

// Its balloon is taller than a new slice.
pub const held_episode: Text = sample_episode.replace("1800", "999")

pub fn copies_of_sample(count: Size) -> List<Text> {
  List.filled_by(count, _ => copy sample_episode)
}

pub fn drawn_by(artist: Str) -> Text { sample_episode.replace(`"mina"`, json.quote(artist)) }

// An episode with one old slice, and these panels and balloons.
pub fn episode_with(height: Int, panels: [(Int, Int)], balloons: [(Int, Int)] = []) -> Text {
  `{"title":"1화","artist":"mina","comments":[],`
    + "\"slice_heights\":[{height}],"
    + "\"panels\":{spans_json(panels)},\"balloons\":{spans_json(balloons)}}"
}

pub fn cuts_json(cuts: [Int]) -> Text { json.object().put("cuts", cuts).finish() }

pub fn spans_json(spans: [(Int, Int)]) -> Text {
  "[" + spans.map(((top, bottom)) => "\{\"top\":{top},\"bottom\":{bottom}}").join(",") + "]"
}

pub const usual_limits = `{"max_height":1000,"min_height":300}`

pub fn with_margin(margin: Str) -> Text {
  usual_limits.replace("}", ",\"balloon_margin\":{margin}}")
}

pub fn credentials(name: Str) -> Text {
  json.object().put("name", name).put("password", "{name} password").finish()
}
