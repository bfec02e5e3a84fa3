// Caches for the other tests.
import json
import time

// An artifact as a test describes it. `age` is in days.
pub data Sample { name: Text, size: Size = 1, age: Int = 100, inputs: List<Text> = [] }

// `app` is in use, and needs `lib`, which needs `cc`. Nothing needs the other two.
pub const project: List<Sample> = [
  Sample { name: "cc", size: 4000 },
  Sample { name: "obj/lib", size: 300, inputs: ["cc"] },
  Sample { name: "app", size: 20, age: 1, inputs: ["obj/lib"] },
  Sample { name: "obj/old", size: 7, inputs: ["cc"] },
  Sample { name: "bundle", size: 50, inputs: ["obj/old"] },
]

fn Sample.last_used(self) -> Moment { Clock.now() - 24h * @age }

pub fn manifest_of(samples: [Sample]) -> Text {
  entries = samples.map(
    sample => json.object()
      .put("name", sample.name)
      .put("size", sample.size)
      .put("last_used", time.format(sample.last_used()))
      .put("inputs", sample.inputs)
      .finish()
  )
  "\{\"artifacts\": [{entries.join(", ")}]}"
}

// The files of a cache in the folder "cache", by path.
pub fn files_of(samples: [Sample]) -> Map<Text, List<u8>> {
  var files = Map<Text, List<u8>>()
  files["cache/manifest.json"] = manifest_of(samples).into_bytes()
  for sample in samples {
    files["cache/{sample.name}"] = List.filled(sample.size, u8('x'))
  }

  files
}
