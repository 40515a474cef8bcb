// A subfolder that a template made may be furnished in turn. This keeps that from going on forever.
// Throughout, `above` has the records of the furnished folders that `folder` is inside.
import ./identity { FolderId }
import ./records { Record }

spec fn has_made(record: Record, folder: FolderId) -> Bool {
  (any _, item in record.items { item.origin == :subfolder(folder) })
    or (record.pending is some(step) and step.item.origin == :subfolder(folder))
}

// The rule is that a folder that a template made doesn't get a template that one above it has.
pub spec fn obeys_rule(folder: FolderId, template: Text, above: [Record]) -> Bool {
  (every record in above { not has_made(record, folder) })
    or every record in above { record.template != template }
}

pub fn is_template_made(folder: FolderId, above: [Record]) -> Bool {
  claim result == any record in above { has_made(record, folder) }

  above.any(record => {
    record.items.any((_, item) => item.origin == :subfolder(folder))
      or record.pending?.item.origin == :subfolder(folder)
  })
}

pub fn may_furnish(folder: FolderId, template: Text, above: [Record]) -> Bool {
  claim result == obeys_rule(folder, template, above)

  not is_template_made(folder, above) or above.all(record => record.template != template)
}

// Take the furnished folders on a path, from the top down. Those up to `start` may be as any
// renames have left them. If each later one was made by a template above it, and was furnished
// under the rule, then there can't be more from `start` on than there are templates.
pub proof fn chains_end(path: List<Record>, start: Size, all_templates: List<Text>) {
  require start <= path.size
  require every at in start..path.size { all_templates.has(path[at].template) }
  require every at in start + 1..path.size {
    (any record in path[..at] { has_made(record, path[at].folder) })
      and obeys_rule(path[at].folder, path[at].template, path[..at])
  }

  claim path.size - start <= all_templates.size

  pigeonhole(path[start..], record => record.template, all_templates)
}
