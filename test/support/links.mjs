// A link to an order like Buttons. The weave counts its notches from 0.
export function linkTo(title, weave = [0, 3, 7, 4]) {
  const beads = [{ count: 3, mm: 36 }, { count: 9, mm: 12 }];
  const message = { order: { title, beads, hoops: [8], spool_mm: 400 }, weaves: [weave] };
  return `/#order=${Buffer.from(JSON.stringify(message)).toString("base64url")}`;
}
