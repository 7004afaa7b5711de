import /tests/helpers/samples { week }
import ./vocabulary { Word }

fn tokens_in(reply: Str) -> List<Token> {
  tokenize(reply, Offer.new(week()) catch _ { panic("the offer is valid") }, [])
}

fn words_of(reply: Str) -> List<Word> { tokens_in(reply).map(token => token.word) }

test words_of {
  ""                                        => []
  "YES to #1&3"                             => [:answer(:yes, :before), :noun, :number(1), :also, :number(3)]
  "I can’t make it"                         => [:answer(:no, :either)]
  "i can not"                               => [:answer(:no, :either)]
  "no problem"                              => [:answer(:yes, :either)]
  "👍🏽\u{A0}❤️"                              => [:answer(:yes, :either), :courtesy]
  "I babysit 2"                             => [:unknown, :unknown, :number(2)]
  "16 Jan, 3rd of May, 2nd"                 => [:date(16, 1), :comma, :date(3, 5), :comma, :date(2, none)]
  "1.300 2:3 02 2nite 99999999999999999999" => [:unknown, :unknown, :unknown, :unknown, :unknown]
  "1. y\r\n2) n."                           => [:number(1), :answer(:yes, :either), :comma, :number(2), :answer(:no, :either), :full_stop]
}

test "a token knows where its phrase was written" {
  reply = "Olá,  I can’t do 2"
  expect tokens_in(reply).map(it => "{reply[it.start..it.end]}") == ["Olá", ",", "I can’t do", "2"]
}
