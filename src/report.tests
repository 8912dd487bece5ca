import ./plain_report
import ./troubled_houses { troubled_house }

test "the report is the plain one, byte for byte" (seed: u64) {
  (scene, survey) = troubled_house(seed)
  var printed = List<u8>()
  write("top\n", scene, survey, piece => printed.extend(piece))
  expect printed.utf8_lossy() == "top\n" + plain_report.explanations(scene, survey)
}
