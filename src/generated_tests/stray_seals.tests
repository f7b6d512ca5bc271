// Tests which seals give a record and which are stray, on generated kernels, against record_model.
import random { Rng }
import ../test_support/firmware { Shape, ram_start }
import ../test_support/reading { between }
import ../test_support/record_model { Place, found_places, sealed_places, stray_section }
import ../test_support/scenes { healthy_scene, image_size, pick, scenes_per_seed, some_regions }
import ../test_support/smashing { corrupt, smash }

const counted: List<Shape> = [:task, :timer, :queue, :message]

test "chance seals in spare RAM add their own lines to the report, and change nothing else" (
  seed: u64,
) {
  var rng = random.new(seed)
  for _ in 0..scenes_per_seed {
    var scene = healthy_scene(edit rng)
    regions = some_regions(edit rng, scene)
    scene.board.bytes.grow_by(256, pick(edit rng, [u8(0), 0x5a, 0xa5, 0xff]))
    before = scene.dump(regions).report()

    var lines = Map<Int, Text>()
    for slot in 0..24 {
      if not rng.chance(0.2) { continue }
      place = Place { shape: pick(edit rng, counted), start: ram_start + image_size + 8 * slot }
      seal = pick(edit rng, place.seals())
      scene.board.set_seal(seal, place.shape)
      lines[seal] = place.stray_line(seal)
    }

    title = "\nContradictions\n"
    expect scene.dump(regions).report()
      == before.map(text => text.replace(title, stray_section(lines.values()) + title))
  }
}

test "however records are smashed, each seal gives a record or is listed once as stray" (
  seed: u64,
) {
  var rng = random.new(seed)
  for _ in 0..scenes_per_seed {
    var scene = healthy_scene(edit rng)
    corrupt(edit scene, edit rng)
    smash(edit scene, edit rng)
    dump = scene.dump(some_regions(edit rng, scene))
    found = found_places(dump)
    sealed = sealed_places(dump)
    report = dump.report()
    expect (report is not none) == sealed.any(place => found.has(place))

    text = report else continue
    expect between(text, "\nFound ", ".\n").split_text(", ").map(part => "{part.cut(' ').0}")
      == counted.map(shape => "{found.count(place => place.shape == shape)}")
    lines = sealed
      .filter(place => not found.has(place))
      .flat_map(place => place.intact_seals(dump).map(seal => place.stray_line(seal)))
    expect text.contains("{stray_section(lines)}\nContradictions\n")
    expect text.contains("Stray seals") == not lines.is_empty()
  }
}
