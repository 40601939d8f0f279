// See long_search.sh.
import assert from "node:assert/strict";
import { withServer } from "./built_server.mjs";

let admin;

async function call(name, body) {
  const response = await admin(name, body);
  const text = await response.text();
  assert.ok(response.ok || text.includes("That search is too long."), text);
}

// The best of three, in milliseconds.
async function timeOf(query) {
  let best = Infinity;
  for (let run = 0; run < 3; run++) {
    const start = performance.now();
    await call("job_search/find", { query });
    best = Math.min(best, performance.now() - start);
  }
  return Math.round(best);
}

const many = (item) => Array.from({ length: 100_000 }, (_, i) => item(`${i}`.padStart(5, "0")));
const marks = Array.from({ length: 180 }, (_, i) => i.toString(3).replace(/./g, (n) => "-+."[n]));
const queries = {
  "many stages": { filter: many((n) => `stage:${n}`).join(",") },
  "many filters": { filter: many((n) => `${n}:ready`).join(",") },
  "many words": { search: many((n) => n).join(" ") },
  "one word many times": { search: many(() => "soap").join(" ") },
  "one long number": { search: many((n) => n).join("") },
  // These are just short enough to be accepted, and every word of them matches every job.
  "a number many times": { search: "2 3 4 8 0 3 5 5 5 + ".repeat(100) },
  "many dashes in a number": { search: `234 ${"- ".repeat(490)}8 ${"- ".repeat(490)}` },
  "a number in many ways": { search: marks.map((mark) => `234${mark}8`).join(" ") },
  "many orders": { sort: many(() => "customer").join(",") },
  "a huge page": { page_size: 2 ** 50 },
};
const delivery = {
  customer: "Ngozi",
  phone: "0803 555 0142",
  address: "1 Marina",
  area: "Yaba",
  parcel: "Soap",
};

await withServer(async (signIn) => {
  admin = await signIn("admin");
  for (let batch = 0; batch < 500; batch++) {
    await Promise.all(Array.from({ length: 12 }, () => call("dispatch/book", { delivery })));
  }
  for (const [name, query] of Object.entries(queries)) {
    const time = await timeOf(query);
    console.log(`${name}: ${time} ms`);
    assert.ok(time < 1000, `${name} took ${time} ms`);
  }
});
