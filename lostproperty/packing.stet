// What has to be unpacked when one of a find's objects gets another rule.
import ./entries
import ./find { Find }
import ./object { Object }
import ./promises
import ./rules { Rule }
import ./tag { Tag }

// The object at this position is to have this rule.
internal data RuleChange { position: Size, rule: Rule }

internal fn RuleChange.taken_out(self, objects: [Object]) -> List<Tag> {
  claim result == entries.coming_out(objects, @position, @rule)

  objects.filter(object => @takes_out(objects, object)).map(object => object.tag)
}

// Whether this unpacks an object. It has to be the one that changes, or directly inside that.
fn RuleChange.takes_out(self, objects: [Object], object: Object) -> Bool {
  claim result == entries.must_come_out(objects, object, @position, @rule)

  if object.packed_in() is none { return false }
  outer = object.found_in.last() else return false
  if object.tag.position == @position { return objects.get(outer)?.rule != @rule }
  outer == @position and object.rule != @rule
}

// Returns each object's carrier afterwards. What's taken out keeps all else that's packed in it.
internal fn RuleChange.carriers(self, find: Find) -> List<Size> {
  proved require @position < find.objects.size

  claim result.size == find.objects.size
  claim every at in 0..result.size { @follows_outer(find.objects, result, at) }
  claim every at in 0..result.size { @has_fit_carrier(find.objects, result, at) }

  var carriers = List<Size>()
  for at, object in find.objects {
    invariant carriers.size == at
    invariant every done in 0..at { @follows_outer(find.objects, carriers, done) }
    invariant every done in 0..at { @has_fit_carrier(find.objects, carriers, done) }

    stays_packed = object.packed_in() is not none and not @takes_out(find.objects, object)
    if stays_packed and object.found_in.last() is some(outer) {
      carriers.push(carriers[outer])
    } else {
      carriers.push(at)
    }
  }

  carriers
}

spec fn RuleChange.follows_outer(self, objects: [Object], carriers: [Size], at: Int) -> Bool {
  object = objects.get(at) else return false
  outer = entries.stays_in(objects, object, @position, @rule) else return carriers.get(at) == at
  outer < at and carriers.get(at) == carriers.get(outer)
}

// An object's carrier is loose, and was already travelling with it. If they're two objects, then
// neither gets other periods. It's only a new one for what travelled with the object that changes.
spec fn RuleChange.has_fit_carrier(self, objects: [Object], carriers: [Size], at: Int) -> Bool {
  carrier = carriers.get(at) else return false
  earlier = objects.get(at)?.carrier else return false
  carrier <= at
    and carriers.get(carrier) == carrier
    and objects.get(carrier)?.carrier == earlier
    and (carrier == earlier or objects.get(@position)?.carrier == earlier)
    and if carrier != at and (at == @position or carrier == @position) {
      objects.get(@position) is some(changed) and promises.has_same_periods(@rule, changed.rule)
    }
}
