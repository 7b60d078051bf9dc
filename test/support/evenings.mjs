// The evenings in site/src/evenings.json, as the page saves them. Moves are written as in "435 5121 bow".
import { readFileSync } from "node:fs";

const catalog = JSON.parse(readFileSync(new URL("../../site/src/evenings.json", import.meta.url)));
const listed = name => ({ deal: catalog[name].deal, moves: catalog[name].exchanges.join(" ") });

export const deal16 = listed("deal_16"), deal2 = listed("deal_2");
export const dearEarly = listed("dear_early"), dearLast = listed("dear_last");

// The evening as it is just after these moves, where they first come.
export function through({ deal, moves }, last) {
  const at = ` ${moves} `.indexOf(` ${last} `);
  if (at < 0) throw new Error(`${last} isn't in ${moves}`);
  return { deal, moves: moves.slice(0, at + last.length) };
}

export const beforeLastBow = ({ deal, moves }) => ({ deal, moves: moves.replace(/ bow$/, "") });

function movesOf(written) {
  return written.split(" ").map(move => (move === "bow" ? "bow_out" : { dance: [...move].map(Number) }));
}

export const against = (rival, { deal, moves }) => ({ rival, deal, moves: movesOf(moves) });

export function between([first, second], { deal, moves }) {
  return { friends: { first: { name: first }, second: { name: second } }, deal, moves: movesOf(moves) };
}
