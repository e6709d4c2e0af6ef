@import "stet/look";
@import "./styles/cloth.css";
@import "./styles/harlequin.css";
@import "./styles/theater.css";
@import "./styles/cards.css";
@import "./styles/workshop.css";
@import "./styles/screens.css";

@palette { color: #f0b93c }
