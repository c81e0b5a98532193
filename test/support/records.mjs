// The records of a full orchard: 16 added trees, each bred from those that are `motherBack` and one
// before it, so that a `motherBack` of 1 makes a line that's selfed over and over.
export function inbredRegister(motherBack) {
  const ids = [26, 30, ...Array.from({ length: 16 }, (_, at) => 32 + at)];
  const added = ids.slice(2).map((id, at) => ({
    name: `Amanfrom PA 1${id}*`,
    parents: { mother: { tree: ids[at + 2 - motherBack] }, father: { tree: ids[at + 1] } },
    tree: figures(id),
  }));

  return { added, corrected: [], retired: [] };
}

export function figures(id) {
  const flowering = { first: "april", last: "august" };
  return { id, black_pod: 8, swollen_shoot: 7, harvest: 2175, bean_weight: 132, flavour: 7, flowering };
}
