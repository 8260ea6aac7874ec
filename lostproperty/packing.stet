// What has to be unpacked when an object gets another rule. The objects are those of one find.
import ./object { Object }
import ./rules { Rule }

// The object at this position is to have this rule.
internal data RuleChange { position: Size, rule: Rule }

// Whether this unpacks an object. It has to be the one that changes, or directly inside that.
internal fn RuleChange.takes_out(self, objects: [Object], object: Object) -> Bool {
  if object.packed_in() is none or objects.get(@position)?.carrier != object.carrier {
    return false
  }

  outer = object.found_in.last() else return false
  if object.tag.position == @position { return objects.get(outer)?.rule != @rule }
  outer == @position and object.rule != @rule
}

// Returns an object's carrier afterwards. What's taken out keeps all else that's packed in it.
internal fn RuleChange.carrier_of(self, objects: [Object], object: Object) -> Size {
  if @takes_out(objects, object) { return object.tag.position }

  innermost = object.found_in.last_where(outer => {
    objects.get(outer) is some(bag) and bag.carrier == object.carrier and @takes_out(objects, bag)
  })

  innermost else object.carrier
}
