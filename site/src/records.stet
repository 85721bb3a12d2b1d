// The records that are open, and each object's life as it's worked out from them.
import ./calendar { Calendar }
import ./museum { Museum }
import ./ranking { Life }
import ./sample { sample_museum }
import ./splice { splice }

pub live sample = sample_museum()
pub var museum = @sample

pub live is_sample = @museum == @sample
pub live calendar = Calendar { first_day: @museum.first_day }
pub live whole_period = @museum.span()
pub live lives = List.filled_by(@museum.objects.size, object => life_of(@museum, object))

fn life_of(museum: Museum, position: Size) -> Life {
  object = museum.objects[position]
  record = splice(museum.rooms, object.history, museum.span().until)
  Life(position, record, museum.materials[object.material].limits)
}

pub fn open(take opened: Museum) { @museum = opened }
