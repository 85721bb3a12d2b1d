import ./life { Life }
import ./ranking { rank }
import ./scoring { Weights, score }
import ./splice { splice }

test "of two masks from one gift, one tops the ranking and the other escapes everything" {
  museum = sample_museum()
  scores = List.filled_by(museum.objects.size, i => {
    record = splice(museum.rooms, museum.objects[i].history, museum.span().until)
    limits = museum.materials[museum.objects[i].material].limits
    score(Life(i, record, limits), museum.span(), Weights {})
  })

  ranked = rank(scores).map(it => (museum.objects[it.object].name, it.points()))
  expect ranked[0].0 == "Antelope mask"
  expect ranked.has(("Dance mask", 0))
}
