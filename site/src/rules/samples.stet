// Two short stories to try the page with. They were written for it, after well-known tales, and
// haven't been reviewed by a Quechua speaker.
import ./sides { Both }

pub const fox_and_condor = Both<Text> {
  a: """
    Atuqmanta kunturmantawan

    Huk p'unchaysi Qusqu llaqtap urqunpi huk atuq purisqa. Q'umir qucha patapi hatun kunturwan tupasqa.
    —Wayqiy, mayqinninchiktaq aswan kallpayuq kanchik? —nispa atuq tapusqa.
    —Rit'i patapi tutantin tiyasunchik —nispa kuntur kutichisqa.

    Kunturqa raphranwan qatakuspa q'uñilla puñusqa. Atuqtaq chirimanta waqasqa. Sunqunpas qiwa hina khatatasqa.

    Paqarintin Rosa Quispe sutiyuq irqi, escuelaman rispa, atuqta tarisqa. Q'illu llikllanwan p'istuspa, mut'ita qusqa. Qhipamanqa mamanpa wasinman q'ipisqa.

    Chay p'unchaymanta atuqqa manaña urquman siqanchu. Rosaqa ayllup willakuyninta qillqasqa, mana qunqananchikpaq. Chaytam ñuqanchik yachanchik.
    """,
  b: """
    Atoqmanta kunturmantawan

    Huk p'unchaysi Qosqo llaqtaq orqonpi huk atoq purisqa. Q'omer qocha patapi hatun kunturwan tupasqa.
    —Wayqey, mayqenninchistaq aswan kallpayoq kanchis? —nispa atoq tapusqa.
    —Rit'i patapi tutantin tiyasunchis —nispa kuntur kutichisqa.

    Kunturqa rafranwan qatakuspa q'oñilla puñusqa. Atoqtaq chirimanta sinchita waqasqa. Sonqonpas qewahina khatatasqa.

    Paqarintin Rosa Quispe sutiyoq warma, escuelaman rispa, atoqta tarisqa. Q'ello llikllanwan p'istuspa, mut'ita qosqa. Qhepamanqa mamanpa wasinman q'ipisqa.

    Chay p'unchaymanta atoqqa manaña orqoman wichanchu. Rosaqa aylluq willakuyninta qelqasqa, mana qonqananchispaq. Chaytan noqanchis yachanchis.
    """,
}

pub const mouse_and_moon = Both<Text> {
  a: """
    Hukuchamanta killamantawan

    Huk tutas hukucha wasinmanta lluqsisqa. Qucha ukhupi hatun killata qawasqa.
    —Kayqa kisum! —nispa wawankunata waqyasqa.

    Kimsa wawankuna kusisqa hamusqaku. Wayra hamuptin killaqa chinkasqa. Hinaspa wawakuna llakisqa waqasqaku.
    —Ama waqaychikchu, hanaq pachata qawaychik —nisqa Wanka llaqtayuq wallpa.
    """,
  b: """
    Jucuchamanta quillamantahuan

    Juc tutas jucucha huasinmanta lloccsiscca. Ccocha ucupi jatun quillata ccahuascca.
    —Caycca quesom! —nispa huahuancunata huaccyascca.

    Quimsa huahuancuna cusiscca jamusccacu. Huaira jamuptin quillacca chincascca. Jinaspa huahuacuna llaquiscca huaccasccacu.
    —Ama huaccaychicchu, hanacc pachata ccahuaychic —niscca Huanca llacctayocc huallpa.
    """,
}
