.tables { padding-top: 0.5rem }
.tables :global([role="tabpanel"]) { padding-top: 0.75rem }
