canvas { display: block; width: 100% }
.picture { height: 100% }
.plate { height: auto; border: 1px solid var(--rule); border-radius: 6px }
