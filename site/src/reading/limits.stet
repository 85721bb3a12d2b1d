// Reads the file of limits, which names the materials.
part of reading

fn add_materials(edit museum: Museum, limits: Str) {
  var row = Sheet.limits.rows(limits)
  while row.next() {
    name = row.name("material")
    (low, high, swing) = (row.humidity("low"), row.humidity("high"), row.humidity("swing"))
    if low > high { fail row.problem("the low limit is above the high one.") }
    material = Material { name, limits: Limits { low, high, swing } }
    if museum.materials.has(material) { continue }
    if museum.materials.any(it => it.name == name) { fail row.problem("{name} is listed twice.") }
    museum.materials.push(material)
  }
}
