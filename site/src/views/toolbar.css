.tools { display: flex; flex-wrap: wrap; align-items: center; gap: 4px; margin-left: auto }
.sample { display: grid; padding-block: 3px; text-align: start }
