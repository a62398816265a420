// What the program writes for a sample hall. `trusted` names the references.
import ./finding { Finding }
import ./hall { Hall }
import ./ignoring { Ignored }
import ./picture
import ./references
import ./report
import ./samples { Sample }

pub fn report_of(sample: Sample, trusted: [Text] = [], ignored: [Text] = []) -> Text {
  (hall, found, left_out) = examined(sample, trusted, ignored)
  report.write(hall, found, left_out)
}

pub fn picture_of(sample: Sample, trusted: [Text] = [], ignored: [Text] = []) -> Text {
  (hall, found, left_out) = examined(sample, trusted, ignored)
  picture.svg(hall, found, left_out)
}

// Unlike main, this doesn't refuse to leave a gap, so that any switch can be ignored.
pub fn examined(sample: Sample, trusted: [Text], ignored: [Text]) -> (Hall, Finding, Ignored) {
  (hall, left_out) = ignoring.set_aside(sample.cables, sample.customer_facing, ignored)
  found = references.examine(hall, trusted, left_out)
  (hall, found, left_out)
}
