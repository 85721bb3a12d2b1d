// The whole collection on one shelf, where the brush lights up what was present.
import icons { Drawing, Icon }
import ../focus
import ../records

// This many fit in the shelf's three rows even on a narrow phone.
const always_in_view = 24

live lit = Set.of(focus.present)
live everything = List.filled_by(records.museum.objects.size, position => position)

// On a shelf that may scroll, what's lit comes first. A small collection stays in its places.
live may_scroll = @everything.size > always_in_view
live in_order = @everything.sorted_by(position => @may_scroll and not @lit.has(position))

pub view Shelf() {
  task show_lit {
    restart on focus.brush

    if not focus.present.is_empty() { Window.scroll("shelf", 0, 0) }
  }

  <div class="shelf" id="shelf" role="group" aria-label="The collection">
    for position in @in_order key position {
      object = records.museum.objects[position]
      is_lit = @lit.has(position)
      <button
        class="plain"
        class.lit={is_lit}
        class.dim={
          if focus.brush is none { not focus.is_of_material(position) } else { not is_lit }
        }
        aria-label="Show {object.name}{if is_lit { ", which was there" } else { "" }}"
        aria-pressed={focus.selected == position}
        data-tip={object.name}
        on.click={focus.pick(position)}
      >
        <Icon name={picture_of(object.name)}/>
      </button>
    }
  </div>
}

// The records have no pictures, so one is chosen by how the object's name ends.
pub fn picture_of(name: Str) -> Drawing {
  pictures.first_where(it => name.lower_ascii().ends_with(it.0))?.1 else icons.package
}

const pictures: List<(Str, Drawing)> = [
  ("anchor", icons.anchor),
  ("bag", icons.briefcase_medical),
  ("banner", icons.flag),
  ("boat", icons.sailboat),
  ("book", icons.book_open),
  ("boots", icons.footprints),
  ("chair", icons.armchair),
  ("drum", icons.drum),
  ("fan", icons.fan),
  ("fern", icons.leaf),
  ("guitar", icons.guitar),
  ("jar", icons.amphora),
  ("key", icons.key_round),
  ("map", icons.map),
  ("mask", icons.venetian_mask),
  ("queen", icons.crown),
  ("rabbit", icons.rabbit),
  ("ribbon", icons.ribbon),
  ("robe", icons.shirt),
  ("scroll", icons.scroll),
  ("sword", icons.sword),
]
