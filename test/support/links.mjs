// A link to an order like Buttons. The weave numbers its notches from 1, as the page does.
export function linkTo(title, weave = [1, 4, 8, 5]) {
  const beads = [{ count: 3, mm: 36 }, { count: 9, mm: 12 }];
  const weaves = [weave.map(notch => notch - 1)];
  const message = { order: { title, beads, hoops: [8], spool_mm: 400 }, weaves };
  return `/#order=${Buffer.from(JSON.stringify(message)).toString("base64url")}`;
}
