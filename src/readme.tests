// The example in README.md runs as it's shown.
import ./report
import ./samples { from_disk }
import ./screens { Screen }
import ./site { Site }

const readme: [u8] = embed "../README.md"
const example = embed "../example/"

// `picture` is how the example's pages spell Team.svg.
fn example_site(picture: Str) -> Site {
  texts = example.map(((_, contents)) => contents.utf8_lossy().replace("Team.svg", picture))
  Site.of(from_disk(List.filled_by(texts.size, at => (example[at].0, texts[at][..]))))
}

fn is_shown(text: Str) -> Bool { readme.contains("```\n{text.trim_end()}\n```") }

test "README.md shows the example's screen, and its report once the picture's link is mended" {
  var screen = Screen.new(example_site(picture: "Team.svg"), rows: 20)
  expect is_shown(screen.frame_after("").text())
  expect is_shown(report.text(example_site(picture: "team.svg")))
}
