// A subfolder that a template made may be furnished in turn. This keeps that from going on forever.
import ./identity { FolderId }
import ./records { Record }

// `above` has the records of the furnished folders that `folder` is inside.
pub fn is_template_made(folder: FolderId, above: [Record]) -> Bool {
  above.any(record => {
    record.items.any((_, item) => item.origin == :subfolder(folder))
      or record.pending?.item.origin == :subfolder(folder)
  })
}

// Whether a folder that a template made may be given `template`.
pub fn may_nest(template: Text, templates_above: [Text]) -> Bool {
  not templates_above.has(template)
}

// In a chain of folders that each made the next, there can't be more folders than templates.
pub proof fn chains_end(chain: List<Text>, all_templates: List<Text>) {
  require every template in chain { all_templates.has(template) }
  require every at in 1..chain.size { may_nest(chain[at], chain[..at]) }
  claim chain.size <= all_templates.size

  pigeonhole(chain, template => template, all_templates)
}
