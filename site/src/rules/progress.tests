import ./course { laid_out }
import ./fixtures { bruno, day_on }

test "a thrill sets no record on a day that lets a beginner down" {
  too_steep = laid_out([(11, 44, 8, 40), (-14, 72, 8, 40), (16, 102, 8, 40), (-11, 130, 8, 40)])
  runs = day_on(:ember, too_steep).runs
  expect runs[bruno].thrill > 100
  expect earned_by(runs, :ember) == Best { stars: 1, thrill: 0 }
}
