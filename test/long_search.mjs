// See long_search.sh.
import assert from "node:assert/strict";
import { spawn } from "node:child_process";
import { once } from "node:events";
import { mkdtempSync, rmSync } from "node:fs";
import { tmpdir } from "node:os";
import { join } from "node:path";

const [email, password] = ["admin@example.com", "a-long-password"];
const folder = mkdtempSync(join(tmpdir(), "long-search-"));
const server = spawn(process.argv[2], {
  env: { PORT: "0", DATA: join(folder, "data"), ADMIN_EMAIL: email, ADMIN_PASSWORD: password },
  stdio: ["ignore", "pipe", "ignore"],
  timeout: 120_000,
});
const stopped = once(server, "exit");
let origin;
let cookie = "";

async function call(name, body) {
  const response = await fetch(`${origin}/_calls/${name}`, {
    method: "POST",
    headers: { "content-type": "application/json", origin, cookie },
    body: JSON.stringify(body),
  });
  const text = await response.text();
  assert.ok(response.ok || text.includes("That search is too long."), text);
  return response;
}

// The best of three, in milliseconds.
async function timeOf(query) {
  let best = Infinity;
  for (let run = 0; run < 3; run++) {
    const start = performance.now();
    await call("job_search/find", { query });
    best = Math.min(best, performance.now() - start);
  }
  return Math.round(best);
}

const many = (item) => Array.from({ length: 100_000 }, (_, i) => item(`${i}`.padStart(5, "0")));
const queries = {
  "many stages": { filter: many((n) => `stage:${n}`).join(",") },
  "many filters": { filter: many((n) => `${n}:ready`).join(",") },
  "many words": { search: many((n) => n).join(" ") },
  "one word many times": { search: many(() => "soap").join(" ") },
  "one long number": { search: many((n) => n).join("") },
  "many orders": { sort: many(() => "customer").join(",") },
  "a huge page": { page_size: 2 ** 50 },
};
const delivery = {
  customer: "Ngozi",
  phone: "0803 555 0142",
  address: "1 Marina",
  area: "Yaba",
  parcel: "Soap",
};

try {
  const [ready] = await once(server.stdout, "data");
  origin = `http://127.0.0.1:${`${ready}`.match(/ready (\d+)/)[1]}`;
  const session = await call("account/sign_in", { email, password });
  cookie = session.headers.getSetCookie().map((it) => it.split(";")[0]).join("; ");

  for (let batch = 0; batch < 500; batch++) {
    await Promise.all(Array.from({ length: 12 }, () => call("dispatch/book", { delivery })));
  }
  for (const [name, query] of Object.entries(queries)) {
    const time = await timeOf(query);
    console.log(`${name}: ${time} ms`);
    assert.ok(time < 1000, `${name} took ${time} ms`);
  }
} finally {
  server.kill();
  await stopped;
  rmSync(folder, { recursive: true });
}
