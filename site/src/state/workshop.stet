// The volcano that's chosen, and the course that's being built on it.
import ../picture/camera { Camera }
import ../rules/track { survey }
import ../rules/volcano { Volcano }

pub var volcano = Volcano.ember
pub live course = @volcano.first_course()
pub live track = survey(@volcano.hill(), @course)
pub live camera = Camera(@volcano.hill())

pub fn visit(chosen: Volcano) { @volcano = chosen }
