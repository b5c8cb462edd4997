// What the operator is told.
import ./shot { Shot }

// Lists the marks that `offer` has moved.
pub fn refusal(asked: Shot, offer: Shot) -> Text {
  var lines = List<Text>()
  for index, key in asked.keys {
    if key.frame is some(frame) and offer.keys[index].frame is some(later) and later != frame {
      lines.push(
        "crane: {asked.label(index)} comes too soon at frame {frame}; frame {later} would work"
      )
    }
  }

  if lines.size > 1 { lines.push("crane: use all of these frames together") }
  lines.join("\n")
}
