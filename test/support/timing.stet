// Lays a schema out within the five seconds that NOTES.md promises.

import inhabit { Layout, LayoutProblem, Place, Schema }
import tasks

import ./checks { most_types }

// The four lists that `Schema.layout` takes.
pub data Lists {
  demanded_pointers: List<Place> = [],
  demanded_inline: List<Place> = [],
  published_pointers: List<Place> = [],
  published_inline: List<Place> = [],
}

// Panics if the layout takes too long. Pass a smaller schema's `size` to give it only its share of
// the time.
pub fn timed_layout(
  what: Str,
  schema: Schema,
  lists: Lists = Lists {},
  drop_spare: Bool = false,
  size: Size = most_types,
) -> Layout fails LayoutProblem {
  tasks.isolated(limits: tasks.Limits { cpu: :total(5s * size / most_types) }, () => {
    schema.layout(
      demanded_pointers: lists.demanded_pointers,
      demanded_inline: lists.demanded_inline,
      published_pointers: lists.published_pointers,
      published_inline: lists.published_inline,
      drop_spare: drop_spare,
    )
  }) catch tasks.StopReport(report) {
    panic("{what}: {report}")
  }
}
